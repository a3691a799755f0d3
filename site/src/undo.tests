import test_tabs { BrowserTab, becomes_true, css, open_tab, wait }
import ./helpers/figures { circle, down_the_middle }
import ./helpers/page {
  chosen_pace, count_moves, drag, expect_paused_at, go_to_hour, hold_along, is_hurrying,
  last_minute, minute, on_page, open_studio, point, redo, settle, switch, undo, undo_at_once,
}
import ./helpers/pictures { color, is_blue, is_brass, is_gel, is_red, redraw, saved_picture }

with test_tabs

test "Undo shows the dish as it was before the last drop, and Redo brings the drop back" {
  set_time_limit(20m)
  tab = open_studio("Blank gel")
  bare = saved_picture(tab)
  drag(tab, "Rubine", [(-60.0, 0.0)])
  go_to_hour(tab, 2)
  a = saved_picture(tab)
  drag(tab, "Cerule", [(60.0, 0.0)])
  go_to_hour(tab, 4)
  b = saved_picture(tab)

  undo_at_once(tab, 2)
  expect_paused_at(tab, 2)
  expect saved_picture(tab) == a
  go_to_hour(tab, 4)
  redraw(tab)
  for x in 0..12 { expect is_gel(color(tab, 30.0 + F64(x) * 5.0, 2.0)) }

  redo(tab)
  expect_paused_at(tab, 2)
  redraw(tab)
  expect is_blue(color(tab, 60.0, 2.0))
  go_to_hour(tab, 4)
  expect saved_picture(tab) == b

  for _ in 0..2 { undo(tab) }
  expect_paused_at(tab, 0)
  expect saved_picture(tab) == bare and tab.is_disabled("Undo") and tab.is_enabled("Redo")
  drag(tab, "Aurel", [(0.0, 0.0)])
  expect tab.is_disabled("Redo")
}

test "a drag is undone and redone whole, though the dish grew while it was made" {
  set_time_limit(20m)
  tab = open_studio("Blank gel")
  bare = saved_picture(tab)
  for button in ["Wire", "Slow"] { tab.click(button) }
  for k in 0..40 {
    point(tab, F64(k) * 7.0 - 140.0, 60.0 + F64(k % 2) * 4.0)
    if k == 0 { tab.pointer_down() }
    wait(80ms)
  }

  tab.pointer_up()
  expect minute(tab) >= 60
  tab.click("Dropper")
  hold_along(tab, List.filled_by(7, k => (F64(k) * 45.0 - 135.0, 80.0)))
  tab.press("ctrl+z")
  expect tab.is_disabled("Undo") and chosen_pace(tab) == ["Slow"]
  wait(300ms)
  tab.pointer_up()
  lifted = minute(tab)
  go_to_hour(tab, 2)
  picture = saved_picture(tab)
  expect is_red(color(tab, -135.0, 82.0)) and is_red(color(tab, 135.0, 82.0))

  tab.press("ctrl+z")
  settle(tab)
  redraw(tab)
  for k in 0..7 { expect is_gel(color(tab, F64(k) * 45.0 - 135.0, 82.0)) }
  expect is_brass(color(tab, 126.0, 60.0))
  tab.press("meta+z")
  settle(tab)
  expect saved_picture(tab) == bare and tab.is_disabled("Undo")

  drag(tab, "Outline", [(-50.0, 0.0), (50.0, 0.0), (50.0, 10.0), (-50.0, 10.0)])
  expect tab.is_disabled("Undo")
  for key in ["ctrl+shift+z", "meta+shift+z"] { tab.press(key) }
  expect minute(tab) == lifted and tab.is_disabled("Redo")
  go_to_hour(tab, 2)
  expect saved_picture(tab) == picture
}

test "a wire that's laid in the past holds back a later drop, and is the first to be undone" {
  set_time_limit(20m)
  tab = open_studio("Blank gel")
  bare = saved_picture(tab)
  go_to_hour(tab, 1)
  drag(tab, "Rubine", [(-15.0, 0.0)])
  go_to_hour(tab, 4)
  picture = saved_picture(tab)
  reached = color(tab, 5.0, 0.0)

  go_to_hour(tab, 0)
  drag(tab, "Wire", on_page(down_the_middle))
  tab.click("Fast")
  expect becomes_true(1s, () => minute(tab) >= 36)
  tab.click("Pause")
  redraw(tab)
  expect minute(tab) < 60 and is_gel(color(tab, -15.0, 2.0))
  go_to_hour(tab, 1)
  redraw(tab)
  expect is_red(color(tab, -15.0, 2.0))
  go_to_hour(tab, 4)
  redraw(tab)
  expect not is_gel(reached)
  for x in 4..20 { expect is_gel(color(tab, F64(x), 0.0)) }

  undo_at_once(tab, 0)
  expect saved_picture(tab) == bare
  go_to_hour(tab, 4)
  expect saved_picture(tab) == picture
}

test "an old dish is undone at once, keeps its past through a lost GPU, and stays polished" {
  set_time_limit(30m)
  tab = open_studio("Blank gel")
  go_to_hour(tab, 10)
  drag(tab, "Rubine", [(0.0, 0.0)])
  wait(200ms)
  undo_at_once(tab, 10)
  redraw(tab)
  expect is_gel(color(tab, 0.0, 2.0))

  go_to_hour(tab, 2)
  tab.lose_gpu()
  wait(8s)
  expect_paused_at(tab, 2)
  expect last_minute(tab) >= 600 and tab.is_enabled("Redo")

  tab.click("Polish and light it")
  for chosen in ["540", "60"] { tab.type("Timeline", chosen) }
  settle(tab)
  expect_paused_at(tab, 1)
  tab.click("Back to the bench")
  tab.press("p")
  wait(300ms)
  expect chosen_pace(tab) == ["Fast"] and minute(tab) > 60
}

test "Undo goes at once to an outline's press, even after a slip, and so does a second Undo" {
  set_time_limit(20m)
  tab = open_studio("Blank gel")
  go_to_hour(tab, 2)
  for button in ["Outline", "Slow"] { tab.click(button) }
  hold_along(tab, on_page(circle(100)))
  wait(500ms)
  tab.pointer_up()
  lifted = minute(tab)
  wait(200ms)
  hold_along(tab, [(0.0, 0.0), (5.0, 0.0)])
  wait(200ms)
  tab.pointer_up()
  undo_at_once(tab, 2)
  expect minute(tab) == 120 and lifted > 120

  redo(tab)
  expect minute(tab) == lifted
  tab.click("Dip the edge")
  wait(200ms)
  for _ in 0..2 { undo_at_once(tab, 2) }
  expect minute(tab) == 120
}

test "a dip during a drag leaves the same dish after both are undone and redone" {
  set_time_limit(10m)
  tab = open_studio("Blank gel")
  tab.click("Knife")
  hold_along(tab, [(-100.0, 0.0), (0.0, 0.0)])
  wait(200ms)
  tab.press("e")
  wait(200ms)
  point(tab, 100.0, 0.0)
  tab.pointer_up()
  picture = saved_picture(tab)
  for _ in 0..2 { undo(tab) }
  expect tab.is_disabled("Undo")
  for _ in 0..2 { redo(tab) }
  expect saved_picture(tab) == picture
}

test "a long wire that's laid in one minute is put back over several frames, with a notice" {
  set_time_limit(10m)
  tab = open_studio("Blank gel")

  // A test's click lets a few frames go by, so this is several frames' worth.
  drag(tab, "Wire", List.filled_by(220, k => (F64(k) * 2.0 - 220.0, F64(k % 2) * 4.0)))
  settle(tab)
  picture = saved_picture(tab)
  undo_at_once(tab, 0)
  tab.click("Redo")
  expect is_hurrying(tab)
  settle(tab)
  expect saved_picture(tab) == picture
}

test "Undo and Redo pause and stop the book, leave a dish polished, and end with the dish" {
  tab = open_tab("/")
  expect tab.is_disabled("Undo") and tab.is_disabled("Redo")
  for button in ["Dip the edge", "Polish and light it"] { tab.click(button) }
  for button in ["Undo", "Redo", "Undo"] {
    for other in ["Slow", switch, button] { tab.click(other) }
    expect chosen_pace(tab) == ["Pause"] and not tab.is_checked(switch)
    expect tab.is_visible("Back to the bench")
  }

  tab.click("Moth")
  expect tab.is_disabled("Redo")
}

test "the keys for Undo and Redo work from the timeline or a spent button, and are on the sheet" {
  tab = open_tab("/")
  tab.click("Dip the edge")

  // Asking for a box moves this test to Chromium, where a disabled button loses the focus.
  _ = tab.bounding_box("Undo")
  tab.click("Undo")
  tab.press("ctrl+shift+z")
  expect tab.is_enabled("Undo")
  tab.press_in("Timeline", "ctrl+z")
  expect tab.is_disabled("Undo")

  tab.click("Keys")
  for words in ["Undo", "Redo", "On the timeline"] { expect tab.has_text(css("dialog"), words) }
}

test "at 1280 by 720 and on a phone, Undo and polishing are in reach without scrolling" {
  (width, height) = each((1280, 720), (360, 740), (320, 568), (740, 360))
  tab = open_tab("/")
  tab.resize(width, height)
  for button in ["Undo", "Redo", "Polish and light it"] {
    box = tab.bounding_box(button)
    expect box.y > 0.0 and box.y + box.height <= F64(height) and box.x + box.width <= F64(width)
  }
}

test "a dish takes no more memory as it ages and is worked on" {
  set_time_limit(20m)
  tab = open_studio("Blank gel")
  sizes = [1, 4].map(hour => {
    for _ in 0..3 {
      drag(tab, "Rubine", [(0.0, 0.0)])
      wait(200ms)
    }

    go_to_hour(tab, hour)
    tab.memory()
  })

  // One copy of the cells would be 15 MB.
  expect sizes[1] < sizes[0] + 200_000
}

fn coming(tab: BrowserTab) -> Text { tab.texts(css(".coming p")).join("") }

test "stopping the design cancels what's to come, and is a move that can be undone" {
  set_time_limit(20m)
  tab = open_studio("Ammonite")
  cerule = "Next: a drop of cerule at day 1, hour 2."
  expect tab.is_visible("The timeline ends in day 6, hour 13.") and coming(tab) == cerule
  go_to_hour(tab, 1)
  tab.click("Stop the design")
  expect coming(tab) == "The design has no more to pour." and tab.is_disabled("Stop the design")
  expect tab.count(css(".marks .pour")) == 1 and count_moves(tab) == 1
  go_to_hour(tab, 3)
  redraw(tab)
  expect is_gel(color(tab, 110.0, -60.0))

  tab.click("Moth")
  tab.click("Keep it")
  undo_at_once(tab, 1)
  expect coming(tab) == cerule
  go_to_hour(tab, 2)
  redraw(tab)
  expect is_blue(color(tab, 110.0, -60.0))
  expect coming(tab) == "Next: a drop of rubine at day 1, hour 4."
}

test "stopping the design stops the book, and leaves the pace and the polish alone" {
  tab = open_tab("/")
  for button in ["Geode", "Polish and light it"] { tab.click(button) }
  expect coming(tab) == "Next: a dip of rubine at day 1, hour 15."
  tab.click("Stop the design")
  expect not tab.is_checked(switch) and chosen_pace(tab) == ["Steady"]
  expect tab.is_visible("Back to the bench")
}
