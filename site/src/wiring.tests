// Joining wires, and opening gates in them, on the page.
import shading { vec2 }
import test_tabs { BrowserTab, css, wait }
import ./helpers/dishes { has_brass }
import ./helpers/figures { down_the_middle, overshot_circle }
import ./helpers/page {
  are_parted, drag, go_to_hour, hold_along, hold_key, marked_dish, on_page, open_dish, open_studio,
  open_without_gpu, point, redo, saved_dish, settle, undo, undo_at_once,
}
import ./helpers/pictures { color, is_brass, is_gel, is_white, redraw, saved_picture }

with test_tabs

// The tool's ring is moved out of the way first.
fn look(tab: BrowserTab) {
  point(tab, 150.0, 150.0)
  redraw(tab)
}

test "a wire that stops 5 short of another runs on to it in one move, and one 7 short doesn't" {
  set_time_limit(10m)
  tab = open_studio("Blank gel")
  drag(tab, "Wire", on_page(down_the_middle))
  first_alone = saved_picture(tab)
  drag(tab, "Wire", [(-260.0, 0.0), (-5.0, 0.0)])
  joined = saved_picture(tab)
  for x in -8..0 { expect is_brass(color(tab, F64(x), 0.0)) }
  expect are_parted(tab, (-30, -30), (-30, 30))

  undo_at_once(tab, 0)
  expect saved_picture(tab) == first_alone
  redo(tab)
  expect saved_picture(tab) == joined

  undo_at_once(tab, 0)
  drag(tab, "Wire", [(-260.0, 0.0), (-7.0, 0.0)])
  look(tab)
  expect is_gel(color(tab, -4.0, 0.0)) and not are_parted(tab, (-30, -30), (-30, 30))
}

test "a wire's first end is joined while the tool is still down, and tweezers open the join" {
  set_time_limit(10m)
  tab = open_studio("Blank gel")
  drag(tab, "Wire", on_page(down_the_middle))
  hold_along(tab, [(-5.0, 0.0)])

  // This is too small a move to lay any wire, but it takes the tool's ring off the join.
  point(tab, -7.5, 0.0)
  redraw(tab)
  for x in -4..0 { expect is_brass(color(tab, F64(x), 0.0)) }

  point(tab, -260.0, 0.0)
  tab.pointer_up()
  expect are_parted(tab, (-30, -30), (-30, 30))
  drag(tab, "Tweezers", [(-3.0, 0.0)])
  expect not are_parted(tab, (-30, -30), (-30, 30))
}

test "a wire's ends join the gel's edge from 5 units away, and not from 7" {
  set_time_limit(10m)
  (end, is_joined) = each((180.0, true), (178.0, false))
  tab = open_studio("Blank gel")
  drag(tab, "Wire", [(0.0, -end), (0.0, end)])
  look(tab)
  expect is_brass(color(tab, 0.0, -183.0)) == is_joined
  expect are_parted(tab, (-30, 0), (30, 0)) == is_joined
}

test "a wire's end joins a cut's bank from 4.5 units away, and not from 7.5" {
  set_time_limit(10m)
  (end, is_joined) = each((42.0, true), (39.0, false))
  tab = open_studio("Blank gel")
  drag(tab, "Knife", [(50.0, -200.0), (50.0, 200.0)])
  drag(tab, "Wire", [(-260.0, 0.0), (end, 0.0)])
  expect are_parted(tab, (0, -30), (0, 30)) == is_joined
}

// An arrow moves the tool 6 units, or 1 with Shift.
fn steer(tab: BrowserTab, arrow: Str, units: Int) {
  hold_key(tab, arrow, units / 6 - 1)
  for _ in 0..units % 6 { tab.press("shift+{arrow}") }
}

type Ending = pointer_up | pointer_leaves | space | escape

test "a loop closes when it's let go, by pointer or keyboard, but not when it's broken off" {
  set_time_limit(10m)
  ending = Ending.all[each(0..4)]
  tab = open_studio("Blank gel")
  tab.click("Wire")
  if ending is :pointer_up | :pointer_leaves {
    hold_along(tab, [(-40.0, -40.0), (40.0, -40.0), (40.0, 40.0), (-40.0, 40.0), (-40.0, -35.0)])
    if ending == :pointer_leaves { tab.fire_event(css("canvas"), "pointerleave") }
    tab.pointer_up()
  } else {
    tab.focus(css("canvas"))
    for arrow in ["left", "up"] { steer(tab, arrow, 40) }
    tab.press("space")
    for arrow in ["right", "down", "left"] { steer(tab, arrow, 80) }
    steer(tab, "up", 75)
    tab.press(ending.name)
  }

  expect are_parted(tab, (0, 0), (90, 0)) == (ending is :pointer_up | :space)
}

test "Escape doesn't break off a loop that's drawn with the mouse" {
  set_time_limit(10m)
  tab = open_without_gpu("Blank gel")
  tab.click("Wire")
  hold_along(tab, [(-40.0, -40.0), (40.0, -40.0), (40.0, 40.0), (-40.0, 40.0), (-40.0, -35.0)])
  expect tab.is_focused(css("canvas"))
  tab.press("escape")
  tab.pointer_up()
  expect are_parted(tab, (0, 0), (90, 0)) and saved_dish(tab).contains(`"joins":"both"`)
}

test "a wire that's drawn over another to lengthen it joins back to that, if that's the nearest" {
  set_time_limit(10m)
  (end, is_parted) = each((-3.6, false), (-3.0, true))
  tab = open_without_gpu("Blank gel")
  drag(tab, "Wire", on_page(down_the_middle))
  drag(tab, "Wire", [(-260.0, 0.0), (-7.0, 0.0)])
  drag(tab, "Wire", [(-30.0, 0.0), (end, 0.0)])
  expect are_parted(tab, (-30, -30), (-30, 30)) == is_parted
}

test "each end between two wires joins the nearer one alone" {
  set_time_limit(10m)
  tab = open_studio("Blank gel")
  for x in [-4.0, 5.0] { drag(tab, "Wire", [(x, -200.0), (x, 200.0)]) }
  drag(tab, "Wire", [(0.0, 0.0), (0.0, 50.0)])
  expect not are_parted(tab, (0, -30), (0, 80))
  for beyond in [F32(-30), 80] { expect are_parted(tab, (-2, 25), (0, beyond)) }
}

test "a wire joins both of the moth's from 5 units away, and neither from 7" {
  set_time_limit(10m)
  (end, is_joined) = each((40.0, true), (38.0, false))
  tab = open_studio("Moth")
  drag(tab, "Wire", [(-end, 4.0), (end, 4.0)])
  look(tab)
  for x in [-43.0, 42.0] { expect is_brass(color(tab, x, 4.0)) == is_joined }
  expect are_parted(tab, (0, -30), (0, 30)) == is_joined
}

test "a join is found in the dish as it is when its move plays, and a file keeps it" {
  set_time_limit(20m)
  tab = open_studio("Blank gel")
  go_to_hour(tab, 1)
  drag(tab, "Wire", [(-260.0, 0.0), (-5.0, 0.0)])
  go_to_hour(tab, 0)
  drag(tab, "Wire", on_page(down_the_middle))
  go_to_hour(tab, 1)
  (picture, file) = (saved_picture(tab), saved_dish(tab))
  expect is_brass(color(tab, -3.0, 0.0)) and are_parted(tab, (-30, -30), (-30, 30))

  // The same file, as it would have been saved before ends were joined.
  open_dish(tab, file.replace(`,"joins":"both"`, ""))
  settle(tab)
  redraw(tab)
  expect not is_brass(color(tab, -3.0, 0.0)) and not are_parted(tab, (-30, -30), (-30, 30))

  open_dish(tab, file)
  settle(tab)
  expect saved_picture(tab) == picture
}

test "a move in the past can change what a later wire joins, until it's undone" {
  set_time_limit(20m)
  tab = open_studio("Blank gel")
  drag(tab, "Wire", on_page(down_the_middle))
  go_to_hour(tab, 1)
  drag(tab, "Wire", [(-260.0, 0.0), (-5.0, 0.0)])
  expect are_parted(tab, (-30, -30), (-30, 30))

  go_to_hour(tab, 0)
  drag(tab, "Wire", [(-7.0, 3.0), (-20.0, 16.0)])
  go_to_hour(tab, 1)
  expect not are_parted(tab, (-30, -30), (-30, 30))

  undo(tab)
  go_to_hour(tab, 1)
  expect are_parted(tab, (-30, -30), (-30, 30))
}

test "a join follows the notch of an overshot outline, and leaves the gel beside that open" {
  set_time_limit(10m)
  (outline, end, tongue) = each(
    (overshot_circle(390, 116), (96.0, 6.0), (F32(106), F32(20))),
    (overshot_circle(380, 110), (96.0, 4.0), (F32(104), F32(14))),
  )
  tab = open_studio("Blank gel")
  drag(tab, "Outline", on_page(outline))
  drag(tab, "Wire", [(-200.0, 0.0), (0.0, 0.0), end])
  look(tab)
  expect is_brass(color(tab, 99.0, 9.0)) and not is_brass(color(tab, 105.0, 4.0))
  expect are_parted(tab, (-20, 30), (-20, -30)) and not are_parted(tab, tongue, (-20, -30))
}

// The second wire is taken back much farther than the tweezers' ring reaches.
test "a gate at a shallow slant to the rim or a bank shows, on the bench and lit" {
  set_time_limit(10m)
  tab = open_studio("Blank gel")
  drag(tab, "Wire", [(-260.0, 90.0), (0.0, 185.0)])
  drag(tab, "Tweezers", [(-1.0, 184.0)])
  expect not are_parted(tab, (-100, 170), (0, 0))
  drag(tab, "Knife", [(50.0, -200.0), (50.0, 200.0)])
  drag(tab, "Wire", [(11.2, -200.0), (46.5, 0.0)])
  drag(tab, "Tweezers", [(47.5, 6.5)])
  expect not are_parted(tab, (40, -150), (0, 0))

  // The gates' narrowest parts are in the wires' shadows on the bench, so those are only read lit.
  gates: List<(F64, F64)> = [(-12.0, 180.0), (-6.0, 181.0), (41.0, -28.0), (42.0, -20.0)]
  look(tab)
  expect is_brass(color(tab, -30.0, 174.0)) and is_brass(color(tab, 39.0, -40.0))
  for (x, y) in gates { expect is_gel(color(tab, x, y)) }
  tab.click("Polish and light it")
  point(tab, 0.0, 75.0)
  wait(2s)
  redraw(tab)
  for (x, y) in gates + [(-17.0, 181.0), (42.0, -35.0)] { expect is_white(color(tab, x, y)) }
}

test "a wire is taken back from a bank at 8 degrees, and at 5 loses only what it would in open gel" {
  set_time_limit(10m)
  (start, taken, left, must_open) = each(
    (18.4, vec2(41.6, -35), vec2(39.5, -50), true),
    (29.0, vec2(46.1, -5), vec2(45.2, -15), false),
  )
  tab = open_without_gpu("Blank gel")
  drag(tab, "Knife", [(50.0, -200.0), (50.0, 200.0)])
  drag(tab, "Wire", [(start, -200.0), (46.5, 0.0)])
  expect has_brass(marked_dish(tab), taken)
  drag(tab, "Tweezers", [(46.5, 0.0)])
  dish = marked_dish(tab)
  expect not has_brass(dish, taken) and has_brass(dish, left)
  if must_open { expect not are_parted(tab, (40, -150), (0, 0)) }
}

test "a touch takes a hairpin's tip, and pinches it shut unless it's wide" {
  set_time_limit(10m)
  (spread, is_pinched) = each((26.0, true), (90.0, false))
  tab = open_without_gpu("Blank gel")
  drag(tab, "Wire", [(-260.0, -spread), (0.0, 0.0), (-260.0, spread)])
  drag(tab, "Tweezers", [(0.0, 0.0)])
  expect not has_brass(marked_dish(tab), vec2(0, 0))
  expect are_parted(tab, (-200, 0), (30, 0)) == is_pinched
}
