import test_tabs { BrowserTab, becomes_true, css, open_tab, wait }
import ./helpers/page {
  age, chosen_pace, count_moves, drag, expect_paused_at, is_hurrying, minute, open_studio, point,
  saved_journal, settle, switch,
}
import ./helpers/pictures { color, is_blue, is_brass, is_gel, is_gold, redraw, saved_picture }

with test_tabs

test "the keys and the buttons choose any whole hour or either end, and pause and stop the book" {
  tab = open_tab("/")
  tab.click("Ammonite")
  expect tab.is_visible("The timeline ends in day 6, hour 13.") and tab.is_checked(switch)
  for (key, expected) in [("home", 0), ("right", 60), ("end", 8000), ("left", 7980), ("up", 8000)] {
    tab.press_in("Timeline", key)
    expect minute(tab) == expected
    expect chosen_pace(tab) == ["Pause"] and not tab.is_checked(switch)
  }

  for button in ["An hour earlier", "An hour earlier", "An hour later"] { tab.click(button) }
  expect minute(tab) == 7980

  // The person didn't turn the switch off themselves.
  tab.click("Moth")
  expect tab.is_checked(switch) and minute(tab) == 0
}

test "the pointer chooses whole hours and both ends, and the marks lie under their times" {
  tab = open_tab("/")
  tab.click("Geode")
  tab.hover("Timeline")
  track = tab.bounding_box("Timeline")
  tab.point_at("Timeline", track.width - 1.0, 13.0)
  tab.pointer_down()
  expect minute(tab) == 11_000

  // The last dip is at minute 3800, and a pixel is about an hour.
  marks = tab.bounding_boxes(css(".marks .pour"))
  tab.point_at("Timeline", marks[3].x + 2.0 - track.x, 13.0)
  expect minute(tab) % 60 == 0 and 3720 <= minute(tab) <= 3900
  tab.point_at("Timeline", 1.0, 13.0)
  tab.pointer_up()
  expect minute(tab) == 0

  // The thumb never rests between two hours.
  for between in ["110", "130"] {
    tab.type("Timeline", between)
    expect minute(tab) == 120
  }
}

test "the timeline marks the design's drops and dips by salt, and each of the person's moves" {
  tab = open_tab("/")
  tab.click("Ammonite")
  counts =
    ["rubine", "aurel", "cerule", "viridine"].map(salt => tab.count(css(".pour.bead-{salt}")))
  expect counts == [6, 6, 5, 5] and count_moves(tab) == 0
  tab.click("Dip the edge")
  drag(tab, "Wire", [(0.0, 0.0), (50.0, 0.0), (50.0, 50.0)])
  expect count_moves(tab) == 2
}

test "a dish hurries to a chosen hour without blaming the GPU, and is the same from either side" {
  set_time_limit(15m)
  tab = open_studio("Ammonite")
  tab.lose_gpu(missing_for: 1s)
  wait(3s)
  tab.type("Timeline", "120")
  expect tab.texts(css(".notice")) == ["The dish is hurrying to day 1, hour 2."]
  settle(tab)
  expect_paused_at(tab, 2)
  picture = saved_picture(tab)
  expect is_blue(color(tab, 110.0, -60.0))

  // A press on the thumb chooses the hour that it's nearest to.
  tab.click("Slow")
  wait(300ms)
  tab.click("Pause")
  expect 120 < minute(tab) < 150
  tab.point_at("Timeline", 11.0, 13.0)
  tab.pointer_down()
  tab.pointer_up()
  settle(tab)
  expect_paused_at(tab, 2)
  expect saved_picture(tab) == picture
}

test "a drop that's placed during a hurry has the minute that's on show, and the hurry goes on" {
  set_time_limit(15m)
  tab = open_studio("Ammonite")
  tab.click("Aurel")
  point(tab, -140.0, 60.0)
  tab.type("Timeline", "360")
  expect becomes_true(10s, () => age(tab) == "Day 1, hour 1")
  tab.pointer_down()
  tab.pointer_up()
  hour_after = age(tab)
  expect is_hurrying(tab)
  settle(tab)
  expect_paused_at(tab, 6)

  [drop] = saved_journal(tab).moves else panic("there should be one move")
  expect 60 <= drop.began() < 360 and hours.label(drop.began()) <= hour_after
  redraw(tab)
  expect is_gold(color(tab, -139.0, 62.0))
}

test "choosing a time lifts a tool that's down" {
  set_time_limit(5m)
  tab = open_studio("Blank gel")
  tab.click("Wire")
  tab.finger_down(css("canvas"), 168.0, 208.0)
  tab.finger_move(css("canvas"), 268.0, 208.0)
  tab.click("An hour earlier")
  tab.finger_move(css("canvas"), 368.0, 208.0)
  tab.finger_up()
  redraw(tab)
  expect is_brass(color(tab, -50.0, 0.0)) and is_gel(color(tab, 50.0, 0.0))
}

// The keys' own hint shows at the bottom too, while the dish has the focus.
test "a notice is at the bottom of the picture, clear of the dish's middle and of the keys' hint" {
  set_time_limit(10m)
  (width, height) = each((1280, 720), (360, 740), (320, 568), (740, 360))
  tab = open_studio("Moth")
  tab.resize(width, height)
  tab.click("Polish and light it")
  tab.press_in("Timeline", "end")
  expect_plate(tab, "The dish is hurrying to day 7, hour 6.")

  tab.focus(css("canvas"))
  tab.lose_gpu(missing_for: 1s)
  expect_plate(tab, "The browser took its GPU away, so the dish is growing again.")
  expect not tab.bounding_box(css(".notice")).overlaps(tab.bounding_box(css("#steering")))
}

fn expect_plate(tab: BrowserTab, words: Str) {
  expect becomes_true(1s, () => tab.texts(css(".notice")) == [words])
  (plate, picture) = (tab.bounding_box(css(".notice")), tab.bounding_box(css("canvas")))
  expect plate.y > picture.height * 0.6 and plate.y + plate.height <= picture.height
  expect plate.x >= 0.0 and plate.x + plate.width <= picture.width
}

test "a picture that's saved during a hurry is the same whatever the notice says" {
  set_time_limit(10m)
  pictures = [(9000, "day 7, hour 6"), (600, "day 1, hour 10")].map(((goal, time)) => {
    tab = open_studio("Moth")
    tab.click("Polish and light it")
    wait(2s)
    tab.type("Timeline", "{goal}")
    picture = saved_picture(tab)
    expect tab.texts(css(".notice")) == ["The dish is hurrying to {time}."]
    tab.close()
    picture
  })

  expect pictures[0] == pictures[1]
}
