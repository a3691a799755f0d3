// Drawing outlines on the page.
import random
import test_tabs { BrowserTab, TestColor, becomes_true, css, wait }
import ./hand { Tool }
import ./helpers/figures { circle, rectangle }
import ./helpers/page {
  age, count_moves, drag, go_to_hour, hold_along, is_hurrying, minute, on_page, open_dish,
  open_studio, open_without_gpu, point, redo, saved_dish, saved_journal, settle, undo, undo_at_once,
}
import ./helpers/pictures { color, is_gel, is_mat, redraw, saved_picture }

with test_tabs

test "a rectangle that's under 25 wide leaves nothing to undo, and one of 26 cuts the gel" {
  set_time_limit(10m)
  tab = open_studio("Blank gel")
  sizes: List<(F32, F32)> = [(60, 14), (60, 24), (20, 20), (24, 24), (26, 26), (60, 26)]
  for (length, width) in sizes {
    for degrees in [F32(0), 30] {
      drag(tab, "Outline", on_page(rectangle(length, width, degrees: degrees)))
      expect tab.is_enabled("Undo") == (width == 26)
      if width == 26 { tab.click("Undo") }
    }
  }
}

// This was saved before such an outline was ignored.
const strip = """
  \{"format":"rings_in_the_gel_1","pattern":"blank","seed":1,"minute":0,"oldest":0,"moves":[
    \{"move":"drag","tool":"outline","lifted":0,"touches":[
      \{"minute":0,"x":0,"y":0},\{"minute":0,"x":30,"y":0},\{"minute":0,"x":60,"y":0},
      \{"minute":0,"x":60,"y":7},\{"minute":0,"x":60,"y":14},\{"minute":0,"x":30,"y":14},
      \{"minute":0,"x":0,"y":14},\{"minute":0,"x":0,"y":7}]}]}
  """

test "a file whose outline is 14 wide shows that strip, and opens when it's saved again" {
  set_time_limit(10m)
  tab = open_studio("Blank gel")
  var file: Text = strip
  for _ in 0..2 {
    open_dish(tab, file)
    settle(tab)
    redraw(tab)
    expect is_gel(color(tab, 30.0, 7.0)) and is_mat(color(tab, 35.0, 20.0))
    expect count_moves(tab) == 1
    file = saved_dish(tab)
    tab.click("Blank gel")
  }
}

// The tools of the drags in the page's file, and its other moves, in their order.
fn saved_moves(tab: BrowserTab) -> List<Text> {
  saved_journal(tab).moves.map(move => match move {
    :drag(made) => made.tool.title
    :dip(_) => "Dip the edge"
    :stop(_) => "Stop the design"
  })
}

// A new dip only tints the gel.
fn is_dyed(seen: TestColor) -> Bool { seen.r > seen.g + 10 }

fn dip_halfway_round(tab: BrowserTab) {
  tab.click("Outline")
  hold_along(tab, on_page(circle(100)[..12]))
  tab.press("e")
  wait(200ms)
}

fn finish_circle(tab: BrowserTab) {
  for (x, y) in on_page(circle(100)[12..]) { point(tab, x, y) }
  tab.pointer_up()
}

test "a dip in the middle of an outline dyes the new edge, and is the first to be undone" {
  set_time_limit(10m)
  tab = open_studio("Blank gel")
  bare = saved_picture(tab)
  dip_halfway_round(tab)
  finish_circle(tab)
  dyed = saved_picture(tab)
  expect is_dyed(color(tab, 0.0, 96.0)) and saved_moves(tab) == ["Outline", "Dip the edge"]

  undo_at_once(tab, 0)
  redraw(tab)
  expect is_gel(color(tab, 0.0, 90.0)) and not is_dyed(color(tab, 0.0, 96.0))
  expect is_mat(color(tab, 0.0, 150.0))
  undo_at_once(tab, 0)
  expect saved_picture(tab) == bare
  for _ in 0..2 { redo(tab) }
  expect saved_picture(tab) == dyed
}

test "a dip keeps its own minute, so it dyes the old edge if the outline is let go later" {
  set_time_limit(10m)
  tab = open_studio("Blank gel")
  dip_halfway_round(tab)
  tab.press("p")
  expect becomes_true(10s, () => minute(tab) >= 60)
  tab.press("p")
  redraw(tab)
  expect is_dyed(color(tab, 0.0, 182.0))
  finish_circle(tab)
  redraw(tab)
  expect is_mat(color(tab, 0.0, 150.0)) and not is_dyed(color(tab, 0.0, 96.0))
  undo(tab)
  expect saved_moves(tab) == ["Outline"]
}

test "a dip stays if the outline that it was made in is too thin to count" {
  set_time_limit(10m)
  tab = open_studio("Blank gel")
  tab.click("Outline")
  hold_along(tab, on_page(rectangle(60, 14)))
  tab.press("e")
  tab.pointer_up()
  redraw(tab)
  expect is_dyed(color(tab, 0.0, 182.0)) and saved_moves(tab) == ["Dip the edge"]
}

test "with any tool, and however its drag ends, the moves are in the order that they began" {
  set_time_limit(10m)
  tab = open_without_gpu("Geode")
  var rng = random.new(each(0..2)), expected = List<Text>()
  for turn in 0..15 {
    tool = if turn % 2 == 0 { Tool.outline } else { Tool.all[turn / 2 % Tool.all.size] }
    (is_thin, is_broken_off) = (rng.chance(0.25), rng.chance(0.25))
    if tool != :outline or not (is_thin or is_broken_off) { expected.push(tool.title) }
    tab.click(tool.title)
    for k, (x, y) in on_page(rectangle(60, if is_thin { 14 } else { 60 })) {
      point(tab, x, y)
      if k == 0 { tab.pointer_down() }
      if not rng.chance(0.2) { continue }
      button = if tab.is_enabled("Stop the design") { "Stop the design" } else { "Dip the edge" }
      tab.press_in(button, "enter")
      expected.push(button)
    }

    if is_broken_off { tab.fire_event(css("canvas"), "pointerleave") }
    tab.pointer_up()
    expect saved_moves(tab) == expected
    if rng.chance(0.3) and expected.pop() is not none { tab.click("Undo") }
  }
}

test "an outline with dips in it is cut at once, however old the dish is" {
  set_time_limit(10m)
  tab = open_studio("Blank gel")
  go_to_hour(tab, 2)
  dip_halfway_round(tab)
  for _ in 0..2 {
    tab.press("e")
    wait(200ms)
  }

  finish_circle(tab)
  for _ in 0..3 {
    wait(100ms)
    expect age(tab) == "Day 1, hour 2" and not is_hurrying(tab)
  }
}
