import random
import test_tabs { BrowserTab, TestColor, becomes_true, css, open_tab, wait }
import ./helpers/figures { circle, down_the_middle }
import ./helpers/page {
  age, chosen_pace, chosen_pattern, drag, hold_along, hold_key, on_page, open_studio, point,
  question, switch, touch_the_gel,
}
import ./helpers/pictures {
  brightness, color, is_blue, is_brass, is_gel, is_gold, is_green, is_mat, is_red, is_white, redraw,
  saved_picture,
}

with test_tabs

test "the moth has wings of gel on the mat, with wires between them and drops on them" {
  set_time_limit(5m)
  tab = open_studio("Moth")
  redraw(tab)
  expect is_gel(color(tab, 100.0, -50.0)) and is_mat(color(tab, 0.0, -120.0))
  expect is_brass(color(tab, 125.0, 9.0)) and is_gel(color(tab, 125.0, -10.0))
  expect is_green(color(tab, 153.0, -78.0)) and is_blue(color(tab, -101.0, 102.0))
}

test "a browser without WebGPU is told so" {
  tab = open_tab("/")
  expect tab.is_visible("This page needs a browser that has WebGPU.")
}

test "each salt's drop lands under the pointer, in its own color" {
  set_time_limit(5m)
  tab = open_studio("Blank gel")
  for k, salt in ["Rubine", "Aurel", "Cerule", "Viridine", "Limpid"] {
    drag(tab, salt, [(F64(k) * 70.0 - 150.0, 60.0)])
  }

  redraw(tab)
  expect is_red(color(tab, -149.0, 62.0)) and is_gold(color(tab, -79.0, 62.0))
  expect is_blue(color(tab, -9.0, 62.0)) and is_green(color(tab, 61.0, 62.0))
  expect is_white(color(tab, 131.0, 62.0))
  expect is_gel(color(tab, -130.0, 60.0)) and is_gel(color(tab, -150.0, -60.0))
}

test "a stronger drop makes a wider bead" {
  set_time_limit(5m)
  tab = open_studio("Blank gel")
  tab.type("Strength", "1")
  drag(tab, "Rubine", [(-50.0, 0.0)])
  tab.type("Strength", "5")
  drag(tab, "Rubine", [(50.0, 0.0)])
  point(tab, 0.0, 100.0)
  redraw(tab)
  expect is_red(color(tab, -50.0, 2.0)) and not is_red(color(tab, -50.0, 10.0))
  expect is_red(color(tab, 50.0, 10.0))
}

test "a wire is laid, tweezers open it, and the knife cuts down to the mat" {
  set_time_limit(5m)
  tab = open_studio("Blank gel")
  drag(tab, "Wire", [(-100.0, -50.0), (100.0, -50.0)])
  drag(tab, "Tweezers", [(40.0, -50.0)])
  drag(tab, "Knife", [(-100.0, 50.0), (100.0, 50.0)])
  redraw(tab)
  expect is_brass(color(tab, 0.0, -50.0)) and is_gel(color(tab, 40.0, -50.0))
  expect is_mat(color(tab, 0.0, 50.0)) and is_gel(color(tab, 120.0, 50.0))
}

// Places right across a wire and a little beyond, in rows a unit apart.
fn colors_across(tab: BrowserTab, x: F64, y: F64) -> List<List<TestColor>> {
  List.filled_by(3, down => {
    List.filled_by(6, right => color(tab, x + F64(right) - 3.0, y + F64(down) - 1.0))
  })
}

test "each touch near a wire shows as a gap or not at all, on the bench and lit" {
  set_time_limit(10m)
  tab = open_studio("Blank gel")
  touches = [0.0, 4.0, 6.5, 7.0, 7.5, 8.0, 8.5, 9.0, 12.0]
  drag(tab, "Wire", on_page(down_the_middle))
  redraw(tab)
  before = List.filled_by(touches.size, k => colors_across(tab, 0.0, F64(k) * 35.0 - 140.0))
  for k, distance in touches { drag(tab, "Tweezers", [(-distance, F64(k) * 35.0 - 140.0)]) }

  point(tab, 150.0, 0.0)
  redraw(tab)
  are_gaps = List.filled_by(touches.size, k => {
    seen = colors_across(tab, 0.0, F64(k) * 35.0 - 140.0)
    is_gap = seen.all(row => row.all(is_gel))
    expect is_gap or (seen == before[k] and touches[k] > 7.0)
    is_gap
  })

  expect are_gaps.last() == false
  tab.click("Polish and light it")
  wait(2s)
  redraw(tab)
  for k, is_gap in are_gaps {
    for row in colors_across(tab, 0.0, F64(k) * 35.0 - 140.0) { expect row.all(is_white) == is_gap }
  }
}

test "a drop beside a wire or a cut shows no bead beyond it" {
  set_time_limit(5m)
  tab = open_studio("Blank gel")
  drag(tab, each("Wire", "Knife"), on_page(down_the_middle))
  point(tab, 0.0, 100.0)
  redraw(tab)
  beyond = List.filled_by(8, k => color(tab, 2.0 + F64(k), 0.0))
  drag(tab, "Rubine", [(-5.0, 0.0)])
  point(tab, 0.0, 100.0)
  redraw(tab)
  expect is_red(color(tab, -8.0, 2.0))
  expect List.filled_by(8, k => color(tab, 2.0 + F64(k), 0.0)) == beyond
}

test "an outline shows while it's drawn, and the gel is cut to it when it's let go" {
  set_time_limit(5m)
  tab = open_studio("Blank gel")
  tab.click("Outline")
  hold_along(tab, [(-200.0, -120.0), (0.0, -120.0), (0.0, 80.0), (-200.0, 80.0)])
  redraw(tab)
  expect is_white(color(tab, -100.0, -120.0)) and is_gel(color(tab, 60.0, 0.0))

  tab.pointer_up()
  redraw(tab)
  expect is_gel(color(tab, -100.0, -20.0)) and is_mat(color(tab, 60.0, 0.0))
}

test "the mat still shows through a cut after a smaller outline, and then a wider one" {
  set_time_limit(5m)
  tab = open_studio("Blank gel")
  drag(tab, "Knife", on_page(down_the_middle))
  drag(tab, "Outline", on_page(circle(120)))
  redraw(tab)
  expect is_mat(color(tab, 0.0, 0.0)) and is_mat(color(tab, -140.0, 0.0))

  drag(tab, "Outline", on_page(circle(170)))
  redraw(tab)
  expect is_gel(color(tab, -150.0, 0.0))
  expect is_mat(color(tab, 0.0, 0.0)) and is_mat(color(tab, 0.0, 150.0))
}

test "the panel explains the tool and the salt, and choosing a salt picks up the dropper" {
  tab = open_tab("/")
  tab.click("Wire")
  expect tab.texts(css(".hint")) == ["Drag to lay a wire. Its ends join what's near."]
  tab.click("Aurel")
  expect tab.texts(css(".hint")) == ["Touch the gel to place a drop."]
  expect tab.texts(css(".recipe")) == ["2 aurel + 3 limpid → honeyglass"]
}

test "a polished dish shines in the dark, under a lamp that follows the pointer" {
  set_time_limit(5m)
  tab = open_studio("Moth")
  tab.click("Polish and light it")
  tab.click("Fast")
  point(tab, -190.0, -110.0)
  wait(2s)
  redraw(tab)
  expect is_white(color(tab, -190.0, -110.0)) and brightness(color(tab, 0.0, -200.0)) < 90
  expect brightness(color(tab, -190.0, -110.0)) > brightness(color(tab, 190.0, -110.0)) + 100
  expect brightness(color(tab, -125.0, 9.0)) < brightness(color(tab, -125.0, -10.0)) - 100

  // Light spills past the edge of the wing that the lamp is behind.
  expect brightness(color(tab, -255.0, -110.0)) > brightness(color(tab, 0.0, -200.0)) + 60
  expect tab.texts(css(".hint")) == ["Point at the dish to move the lamp."]
  expect age(tab) == "Day 1, hour 0"

  drag(tab, "Pause", [(190.0, -110.0)])
  wait(1s)
  redraw(tab)
  expect brightness(color(tab, 190.0, -110.0)) > brightness(color(tab, -190.0, -110.0)) + 100

  // That press left no drop.
  tab.click("Back to the bench")
  wait(1s)
  redraw(tab)
  expect is_gel(color(tab, 190.0, -110.0))
}

test "a polished dish is shown for a while, and then the book goes on, and round" {
  tab = open_tab("/")
  for next in ["Moth", "Rose window", "Sluices", "Ammonite", "Geode", "Agate"] {
    tab.click("Polish and light it")
    wait(14s)
    expect tab.is_visible("Back to the bench")
    wait(2s)
    expect chosen_pattern(tab) == [next]
  }
}

test "a dish that the person has worked on is never taken away" {
  tab = open_tab("/")
  tab.click("Dip the edge")
  tab.click("Polish and light it")
  wait(1m)
  expect chosen_pattern(tab) == ["Agate"] and tab.is_visible("Back to the bench")
}

test "touching a polished dish keeps it, and leaves it polished" {
  tab = open_tab("/")
  tab.click("Polish and light it")
  touch_the_gel(tab)
  wait(1m)
  expect chosen_pattern(tab) == ["Agate"] and tab.is_visible("Back to the bench")
}

test "a touch stops the book, with any tool in hand, on the bench or on the lightbox" {
  tab = open_tab("/")
  tab.click(each("Dropper", "Wire", "Tweezers", "Knife", "Outline"))
  tab.click("Moth")
  if each(false, true) { tab.click("Polish and light it") }
  point(tab, 10.0, 10.0)
  expect tab.is_checked(switch)
  touch_the_gel(tab)
  expect not tab.is_checked(switch)
}

test "a pattern leaves the switch off if the person turned it off, but not if a touch did" {
  tab = open_tab("/")
  for button in [switch, "Moth", "Geode"] {
    tab.click(button)
    expect not tab.is_checked(switch)
  }

  tab.click(switch)
  touch_the_gel(tab)
  expect not tab.is_checked(switch)
  tab.click("Moth")
  tab.click("Throw it away")
  expect tab.is_checked(switch)
}

type BookInput = flip | touch | pick_up | polish | choose_and_agree | choose_and_keep

test "after any use of the controls, only the person turns on a switch that they turned off" {
  set_time_limit(5m)
  tab = open_tab("/")
  var rng = random.new(each(0..3)), is_refused = false
  for _ in 0..100 {
    input = BookInput.all[rng.below(BookInput.all.size)]
    match input {
      :flip => {
        is_refused = tab.is_checked(switch)
        tab.click(switch)
        expect tab.is_checked(switch) == not is_refused
      }
      :touch => touch_the_gel(tab)
      :pick_up => tab.click("Wire")
      :polish => tab.press("l")
      :choose_and_agree | :choose_and_keep => {
        pattern = ["Moth", "Geode", "Blank gel"][rng.below(3)]
        tab.click(pattern)
        is_kept = tab.is_visible(question) and input == :choose_and_keep
        if tab.is_visible(question) {
          tab.click(if is_kept { "Keep it" } else { "Throw it away" })
        }

        expect tab.is_checked(switch) == not (is_refused or is_kept or pattern == "Blank gel")
      }
    }

    expect not (is_refused and tab.is_checked(switch))
  }
}

test "a pattern's button asks before it throws away the person's work" {
  tab = open_tab("/")
  tab.click("Moth")
  expect chosen_pattern(tab) == ["Moth"] and not tab.is_visible(question)

  tab.click("Dip the edge")
  tab.click("Geode")
  expect chosen_pattern(tab) == ["Moth"]
  tab.click("Keep it")
  expect chosen_pattern(tab) == ["Moth"] and not tab.is_checked(switch)

  tab.click("Geode")
  expect tab.is_visible(question)
  tab.click("Throw it away")
  expect chosen_pattern(tab) == ["Geode"]
  tab.click("Agate")
  expect chosen_pattern(tab) == ["Agate"]
}

test "the book asks before it goes on from the person's work, and stops if they keep it" {
  tab = open_tab("/")
  for button in ["Dip the edge", "Polish and light it", switch] { tab.click(button) }

  wait(1m)
  expect chosen_pattern(tab) == ["Agate"]
  tab.click("Keep it")
  wait(1m)
  expect chosen_pattern(tab) == ["Agate"] and not tab.is_visible(question)

  tab.click(switch)
  wait(16s)
  tab.click("Throw it away")
  expect chosen_pattern(tab) == ["Moth"] and tab.is_checked(switch)
}

test "if the book wants to go on while a pattern's button is asking, one answer settles both" {
  tab = open_tab("/")
  for button in ["Dip the edge", "Polish and light it", switch, "Geode"] { tab.click(button) }

  wait(1m)
  (answer, expected) = each(("Keep it", "Agate"), ("Throw it away", "Geode"))
  tab.click(answer)
  wait(1m)
  expect chosen_pattern(tab) == [expected] and not tab.is_visible(question)
}

test "the browser asks before a reload loses the person's work" {
  tab = open_tab("/")
  tab.click("Moth")
  tab.reload()
  expect tab.browser_messages().is_empty()

  tab.click("Dip the edge")
  tab.reload()
  expect tab.browser_messages() == ["Leave site?"]
}

// The Ammonite's second drop is due at hour 2.
test "a design goes on making its moves after the person has taken over" {
  set_time_limit(10m)
  tab = open_studio("Ammonite")
  drag(tab, "Aurel", [(-140.0, 60.0)])
  redraw(tab)
  expect not tab.is_checked(switch)
  expect is_gold(color(tab, -139.0, 62.0)) and is_gel(color(tab, 110.0, -60.0))

  tab.click("Fast")
  wait(600ms)
  tab.click("Pause")
  redraw(tab)
  expect age(tab) == "Day 1, hour 2"
  expect is_gold(color(tab, -139.0, 62.0)) and is_blue(color(tab, 110.0, -60.0))
}

// Blank gel has no design to follow, so it counts as finished from the start.
test "a finished dish is polished only if the book is to go on" {
  set_time_limit(5m)
  tab = open_studio("Blank gel")
  wait(300ms)
  expect tab.is_visible("Polish and light it")
  tab.click(switch)
  wait(300ms)
  expect tab.is_visible("Back to the bench")
}

// A drop's own puddle ends 12 units from its middle, so what's here has grown.
fn has_a_ring_of_each_solid(tab: BrowserTab) -> Bool {
  is_red(color(tab, -150.0, 53.0))
    and is_gold(color(tab, -50.0, 53.0))
    and is_blue(color(tab, 50.0, 53.0))
    and is_green(color(tab, 150.0, 54.0))
}

test "rings grow round drops and in from a dipped edge, and keep their places when polished" {
  set_time_limit(15m)
  tab = open_studio("Blank gel")
  for k, salt in ["Rubine", "Aurel", "Cerule", "Viridine"] {
    drag(tab, salt, [(F64(k) * 100.0 - 150.0, 40.0)])
  }

  tab.click("Dip the edge")
  redraw(tab)
  expect is_gel(color(tab, -150.0, 54.0)) and is_gel(color(tab, 0.0, -173.0))

  tab.click("Fast")
  wait(2s)
  tab.click("Pause")
  redraw(tab)
  expect age(tab) == "Day 1, hour 8"
  expect has_a_ring_of_each_solid(tab)
  expect is_green(color(tab, 0.0, -173.0)) and is_gel(color(tab, 0.0, -130.0))

  // The first ring ends dark, and the next begins pale.
  beyond = List.filled_by(5, k => brightness(color(tab, -150.0, 55.0 + F64(k))))
  expect beyond.any(seen => seen > brightness(color(tab, -150.0, 53.0)) + 150)

  tab.click("Polish and light it")
  point(tab, 0.0, -150.0)
  wait(2s)
  redraw(tab)
  expect has_a_ring_of_each_solid(tab) and is_white(color(tab, 0.0, 53.0))
}

test "a dish begins again when a lost GPU comes back" {
  set_time_limit(5m)
  tab = open_studio("Moth")
  wait(200ms)
  tab.lose_gpu()
  wait(3s)
  expect tab.is_visible("This page needs a browser that has WebGPU.")
  wait(5s)
  redraw(tab)
  expect is_green(color(tab, 153.0, -78.0))
}

test "the person's drop is still there when a lost GPU comes back" {
  set_time_limit(5m)
  tab = open_studio("Blank gel")
  drag(tab, "Rubine", [(-50.0, 0.0)])
  wait(200ms)
  tab.lose_gpu()
  wait(8s)
  redraw(tab)
  expect is_red(color(tab, -50.0, 2.0))
}

test "a drop right on a wire wets one side, and the same one when a lost GPU comes back" {
  set_time_limit(5m)
  tab = open_studio("Blank gel")
  drag(tab, "Wire", on_page(down_the_middle))
  drag(tab, "Rubine", [(0.0, 0.0)])
  redraw(tab)
  are_wet = [-6.0, 5.0].map(x => is_red(color(tab, x, 2.0)))
  expect are_wet[0] != are_wet[1]

  tab.lose_gpu()
  wait(8s)
  redraw(tab)
  expect [-6.0, 5.0].map(x => is_red(color(tab, x, 2.0))) == are_wet
}

fn grow_a_little(tab: BrowserTab) {
  tab.click("Steady")
  wait(200ms)
  tab.click("Pause")
}

test "whatever was done to a dish and when, it's the same to the pixel after each loss of the GPU" {
  set_time_limit(15m)
  tab = open_studio("Moth")
  drag(tab, "Aurel", [(-100.0, -50.0)])
  for k, tool in ["Wire", "Knife", "Tweezers", "Dropper"] {
    grow_a_little(tab)
    drag(tab, tool, [(-130.0, -60.0 + F64(k % 2) * 20.0), (-70.0, -60.0)])
  }

  drag(tab, "Outline", [(-200.0, -120.0), (200.0, -120.0), (200.0, 80.0), (-200.0, 80.0)])
  for _ in 0..2 {
    tab.click("Dip the edge")
    grow_a_little(tab)
    (old_age, picture) = (age(tab), saved_picture(tab))
    expect old_age != "Day 1, hour 0" and picture.size > 50_000
    tab.lose_gpu()
    wait(8s)
    expect age(tab) == old_age
    expect saved_picture(tab) == picture
  }
}

test "a paused dish is the same to the pixel after it's been polished, lit and saved" {
  set_time_limit(10m)
  tab = open_studio("Blank gel")
  drag(tab, "Rubine", [(0.0, 0.0)])
  tab.click("Fast")
  expect becomes_true(2s, () => age(tab) == "Day 1, hour 1")
  tab.click("Pause")
  paused = saved_picture(tab)

  tab.click("Polish and light it")
  point(tab, -100.0, 50.0)
  wait(2s)
  expect saved_picture(tab) != paused
  tab.click("Back to the bench")
  wait(1s)
  expect saved_picture(tab) == paused
}

test "the page says that a dish is growing again, and choosing a pace ends the hurry" {
  set_time_limit(10m)
  tab = open_studio("Blank gel")
  tab.click("Fast")
  wait(600ms)
  tab.click("Polish and light it")
  expect age(tab) == "Day 1, hour 2"

  tab.lose_gpu()
  notice = "The browser took its GPU away, so the dish is growing again."
  expect becomes_true(10s, () => tab.is_visible(notice))
  tab.click("Pause")
  wait(1s)
  expect not tab.is_visible(notice) and age(tab) == "Day 1, hour 0"
}

test "a second finger doesn't take the wire from the first" {
  set_time_limit(5m)
  tab = open_studio("Blank gel")
  tab.click("Wire")
  tab.finger_down(css("canvas"), 168.0, 108.0)
  tab.finger_down(css("canvas"), 368.0, 308.0, finger: 2)
  tab.finger_move(css("canvas"), 368.0, 298.0, finger: 2)
  tab.finger_up(finger: 2)
  tab.finger_move(css("canvas"), 368.0, 108.0)
  tab.finger_up()
  redraw(tab)
  expect is_brass(color(tab, 0.0, -100.0)) and is_gel(color(tab, 100.0, 0.0))
}

test "a picture of the dish can be saved" {
  set_time_limit(5m)
  tab = open_studio("Moth")
  tab.set_gpu_drawing(true)
  wait(300ms)
  tab.click("Save picture")
  wait(400ms)
  [picture] = tab.downloads() else panic("there should be one download")
  expect picture.name == "rings-in-the-gel.png" and picture.body[1..4] == "PNG".bytes

  // A blank picture would pack into a few thousand bytes.
  expect picture.body.size > 50_000
}

test "without WebGPU, the page says that it can't save a picture, and saves no blank one" {
  tab = open_tab("/")
  tab.click("Save picture")
  wait(1s)
  expect tab.downloads().is_empty() and tab.is_visible("The picture couldn't be saved.")
}

test "at any time after the GPU is lost, a saved picture shows the dish or is refused" {
  set_time_limit(10m)
  tab = open_studio("Moth")
  picture = saved_picture(tab)
  tab.set_gpu_drawing(true)
  tab.lose_gpu(missing_for: 1s)
  for _ in 0..26 {
    tab.click("Save picture")
    wait(100ms)
  }

  expect tab.downloads().all(file => file.body == picture)
  expect tab.is_visible("The picture couldn't be saved.") and tab.downloads().size > 1
}

test "keys choose tools and salts, pause and polish, and a sheet lists them" {
  tab = open_tab("/")
  for key in ["3", "k", "p", "l"] { tab.press(key) }
  expect tab.texts(css("[aria-pressed=true]")) == ["Knife", "Cerule", "Agate", "Pause"]
  expect tab.is_visible("Back to the bench")
  tab.click("Keys")
  expect tab.is_visible("Pause, or go on")
}

test "P goes on at the last pace, whether P or the button paused it" {
  tab = open_tab("/")
  for _ in 0..2 { tab.press("p") }
  expect chosen_pace(tab) == ["Steady"]

  tab.click("Slow")
  for _ in 0..2 { tab.press("p") }
  expect chosen_pace(tab) == ["Slow"]

  tab.click("Fast")
  tab.click("Pause")
  tab.press("p")
  expect chosen_pace(tab) == ["Fast"]
}

type PaceInput = press_p | choose_a_pace | polish | start_a_dish

test "after any use of the controls, the dish is paused or at the pace that was last chosen" {
  set_time_limit(5m)
  tab = open_tab("/")
  var rng = random.new(each(0..3)), chosen: Text = "Steady", is_paused = false
  for _ in 0..100 {
    match PaceInput.all[rng.below(PaceInput.all.size)] {
      :press_p => {
        tab.press("p")
        is_paused = not is_paused
      }
      :choose_a_pace => {
        pace = studio.Pace.all[rng.below(studio.Pace.all.size)]
        tab.click(pace.title)
        is_paused = pace == :paused
        if not is_paused { chosen = pace.title }
      }
      :polish => tab.press("l")
      :start_a_dish => tab.click("Moth")
    }

    expect chosen_pace(tab) == [if is_paused { "Pause" } else { chosen }]
  }
}

test "holding E down dips the edge just once" {
  set_time_limit(5m)
  pictures = [0, 9].map(repeats => {
    tab = open_studio("Blank gel")
    hold_key(tab, "e", repeats)
    picture = saved_picture(tab)
    tab.close()
    picture
  })

  expect pictures[0] == pictures[1]
}

test "a shortcut's repeats do nothing" {
  key = each("d", "w", "t", "k", "o", "1", "2", "3", "4", "5", "e", "p", "l")
  tab = open_tab("/")
  tab.key_down(key)

  // A tool, a salt or a dip would stop the book again.
  if not tab.is_checked(switch) { tab.click("Finish each dish and go on") }
  before = (tab.texts(css("[aria-pressed=true]")), tab.screen())
  tab.key_repeat(key)
  expect (tab.texts(css("[aria-pressed=true]")), tab.screen()) == before
  expect tab.is_checked(switch)
}

test "a drop can be placed with the keyboard alone" {
  set_time_limit(5m)
  tab = open_studio("Blank gel")
  tab.focus(css("canvas"))
  hold_key(tab, "right", 9)
  tab.press("space")
  redraw(tab)
  expect is_red(color(tab, 60.0, 2.0)) and is_gel(color(tab, 0.0, 0.0))
}

// Each press of an arrow moves the tool 6 units, from the middle of the dish.
test "each tool leaves the same dish by the keyboard as by the mouse" {
  set_time_limit(20m)
  tool = each("Dropper", "Wire", "Tweezers", "Knife", "Outline")
  is_dragged = tool is "Wire" | "Knife" | "Outline"
  pictures = [false, true].map(is_by_keys => {
    tab = open_studio("Blank gel")
    drag(tab, "Wire", [(-30.0, 0.0), (30.0, 0.0)])
    tab.click(tool)
    if is_by_keys {
      tab.focus(css("canvas"))
      tab.press("space")
      for key in ["right", "down", "left"] { hold_key(tab, key, 9) }
      if is_dragged { tab.press("enter") }
    } else {
      var path: List<(F64, F64)> = [(0.0, 0.0)]
      for k in 1..=30 {
        path.push((F64(min(min(k, 10), 30 - k)) * 6.0, F64((k - 10).clamp(0, 10)) * 6.0))
      }

      drag(tab, tool, if is_dragged { path } else { path[..1] })
    }

    picture = saved_picture(tab)
    tab.close()
    picture
  })

  expect pictures[0] == pictures[1]
}

test "a stray mouse doesn't drag a knife that the keys have put down, and Escape lifts it" {
  set_time_limit(5m)
  tab = open_studio("Blank gel")
  tab.click("Knife")
  tab.focus(css("canvas"))
  tab.press("space")
  point(tab, 0.0, 100.0)
  hold_key(tab, "right", 9)
  tab.press("escape")
  hold_key(tab, "right", 9)
  redraw(tab)
  expect is_mat(color(tab, 30.0, 0.0))
  expect is_gel(color(tab, 0.0, 50.0)) and is_gel(color(tab, 90.0, 0.0))
}

test "the arrow keys move the lamp" {
  set_time_limit(5m)
  tab = open_studio("Moth")
  tab.click("Polish and light it")
  tab.focus(css("canvas"))
  hold_key(tab, "left", 31)
  hold_key(tab, "up", 17)
  wait(2s)
  redraw(tab)
  expect brightness(color(tab, -190.0, -110.0)) > brightness(color(tab, 190.0, -110.0)) + 100
}

test "on a phone, the dish and the controls both fit" {
  tab = open_tab("/")
  tab.resize(360, 740)
  expect not tab.overflows_horizontally(css("html"))
    and not tab.overflows_horizontally(css("aside"))
  expect tab.bounding_box(css("canvas")).width == 360.0
}
