// The page as a whole, and its picture of the dish.
import test_tabs { BrowserTab, becomes_true, css, open_tab, wait }
import ./helpers/page { age, drag, open_studio, point }
import ./helpers/pictures {
  brightness, color, is_blue, is_brass, is_gel, is_gold, is_green, is_mat, is_red, is_white, redraw,
  saved_picture,
}

with test_tabs

test "the moth has wings of gel on the mat, with wires between them and drops on them" {
  set_time_limit(5m)
  tab = open_studio("Moth")
  redraw(tab)
  expect is_gel(color(tab, 100.0, -50.0)) and is_mat(color(tab, 0.0, -120.0))
  expect is_brass(color(tab, 125.0, 9.0)) and is_gel(color(tab, 125.0, -10.0))
  expect is_green(color(tab, 153.0, -78.0)) and is_blue(color(tab, -101.0, 102.0))
}

test "a browser without WebGPU is told so" {
  tab = open_tab("/")
  expect tab.is_visible("This page needs a browser that has WebGPU.")
}

test "a polished dish shines in the dark, under a lamp that follows the pointer" {
  set_time_limit(5m)
  tab = open_studio("Moth")
  tab.click("Polish and light it")
  tab.click("Fast")
  point(tab, -190.0, -110.0)
  wait(2s)
  redraw(tab)
  expect is_white(color(tab, -190.0, -110.0)) and brightness(color(tab, 0.0, -200.0)) < 90
  expect brightness(color(tab, -190.0, -110.0)) > brightness(color(tab, 190.0, -110.0)) + 100
  expect brightness(color(tab, -125.0, 9.0)) < brightness(color(tab, -125.0, -10.0)) - 100

  // Light spills past the edge of the wing that the lamp is behind.
  expect brightness(color(tab, -255.0, -110.0)) > brightness(color(tab, 0.0, -200.0)) + 60
  expect tab.texts(css(".hint")) == ["Point at the dish to move the lamp."]
  expect age(tab) == "Day 1, hour 0"

  drag(tab, "Pause", [(190.0, -110.0)])
  wait(1s)
  redraw(tab)
  expect brightness(color(tab, 190.0, -110.0)) > brightness(color(tab, -190.0, -110.0)) + 100

  // That press left no drop.
  tab.click("Back to the bench")
  wait(1s)
  redraw(tab)
  expect is_gel(color(tab, 190.0, -110.0))
}

// A drop's own puddle ends 12 units from its middle, so what's here has grown.
fn has_a_ring_of_each_solid(tab: BrowserTab) -> Bool {
  is_red(color(tab, -150.0, 53.0))
    and is_gold(color(tab, -50.0, 53.0))
    and is_blue(color(tab, 50.0, 53.0))
    and is_green(color(tab, 150.0, 54.0))
}

test "rings grow round drops and in from a dipped edge, and keep their places when polished" {
  set_time_limit(15m)
  tab = open_studio("Blank gel")
  for k, salt in ["Rubine", "Aurel", "Cerule", "Viridine"] {
    drag(tab, salt, [(F64(k) * 100.0 - 150.0, 40.0)])
  }

  tab.click("Dip the edge")
  redraw(tab)
  expect is_gel(color(tab, -150.0, 54.0)) and is_gel(color(tab, 0.0, -173.0))

  tab.click("Fast")
  wait(2s)
  tab.click("Pause")
  redraw(tab)
  expect age(tab) == "Day 1, hour 8"
  expect has_a_ring_of_each_solid(tab)
  expect is_green(color(tab, 0.0, -173.0)) and is_gel(color(tab, 0.0, -130.0))

  // The first ring ends dark, and the next begins pale.
  beyond = List.filled_by(5, k => brightness(color(tab, -150.0, 55.0 + F64(k))))
  expect beyond.any(seen => seen > brightness(color(tab, -150.0, 53.0)) + 150)

  tab.click("Polish and light it")
  point(tab, 0.0, -150.0)
  wait(2s)
  redraw(tab)
  expect has_a_ring_of_each_solid(tab) and is_white(color(tab, 0.0, 53.0))
}

test "a paused dish is the same to the pixel after it's been polished, lit and saved" {
  set_time_limit(10m)
  tab = open_studio("Blank gel")
  drag(tab, "Rubine", [(0.0, 0.0)])
  tab.click("Fast")
  expect becomes_true(2s, () => age(tab) == "Day 1, hour 1")
  tab.click("Pause")
  paused = saved_picture(tab)

  tab.click("Polish and light it")
  point(tab, -100.0, 50.0)
  wait(2s)
  expect saved_picture(tab) != paused
  tab.click("Back to the bench")
  wait(1s)
  expect saved_picture(tab) == paused
}

test "a picture of the dish can be saved" {
  set_time_limit(5m)
  tab = open_studio("Moth")
  tab.set_gpu_drawing(true)
  wait(300ms)
  tab.click("Save picture")
  wait(400ms)
  [picture] = tab.downloads() else panic("there should be one download")
  expect picture.name == "rings-in-the-gel.png" and picture.body[1..4] == "PNG".bytes

  // A blank picture would pack into a few thousand bytes.
  expect picture.body.size > 50_000
}

test "without WebGPU, the page says that it can't save a picture, and saves no blank one" {
  tab = open_tab("/")
  tab.click("Save picture")
  wait(1s)
  expect tab.downloads().is_empty() and tab.is_visible("The picture couldn't be saved.")
}

test "on a phone, the dish and the controls both fit" {
  tab = open_tab("/")
  tab.resize(360, 740)
  expect not tab.overflows_horizontally(css("html"))
    and not tab.overflows_horizontally(css("aside"))
  expect tab.bounding_box(css("canvas")).width == 360.0
}

// Going left from the middle, each ring ends dark, and what follows it is paler.
fn count_rings(tab: BrowserTab) -> Int {
  seen = List.filled_by(60, k => brightness(color(tab, -F64(k), 0.0)))
  are_rising = List.filled_by(59, k => seen[k + 1] > seen[k] + 30)
  List.filled_by(58, k => are_rising[k + 1] and not are_rising[k]).count(is_rim => is_rim)
}

test "README.md's first dish has red rings that stop at its wire, on the bench and lit" {
  set_time_limit(40m)
  tab = open_studio("Blank gel")
  drag(tab, "Rubine", [(0.0, 0.0)])
  drag(tab, "Wire", [(24.0, -200.0), (24.0, 200.0)])
  redraw(tab)
  expect is_red(color(tab, 0.0, 2.0)) and is_brass(color(tab, 24.0, 0.0))

  tab.click("Steady")
  expect becomes_true(20s, () => age(tab).starts_with("Day 2"))
  tab.click("Pause")
  redraw(tab)
  expect count_rings(tab) >= 5
  for x in 30..60 { expect is_gel(color(tab, F64(x), 0.0)) }

  tab.click("Polish and light it")
  point(tab, 0.0, -30.0)
  wait(2s)
  redraw(tab)
  expect count_rings(tab) >= 5 and is_red(color(tab, -10.0, 0.0))
  for x in 30..60 { expect is_white(color(tab, F64(x), 0.0)) }
}
