// A browser may take its GPU away, and the dish then grows again.
import test_tabs { BrowserTab, becomes_true, wait }
import ./helpers/figures { down_the_middle }
import ./helpers/page { age, drag, on_page, open_studio }
import ./helpers/pictures { color, is_green, is_red, redraw, saved_picture }

with test_tabs

test "a dish begins again when a lost GPU comes back" {
  set_time_limit(5m)
  tab = open_studio("Moth")
  wait(200ms)
  tab.lose_gpu()
  wait(3s)
  expect tab.is_visible("This page needs a browser that has WebGPU.")
  wait(5s)
  redraw(tab)
  expect is_green(color(tab, 153.0, -78.0))
}

test "the person's drop is still there when a lost GPU comes back" {
  set_time_limit(5m)
  tab = open_studio("Blank gel")
  drag(tab, "Rubine", [(-50.0, 0.0)])
  wait(200ms)
  tab.lose_gpu()
  wait(8s)
  redraw(tab)
  expect is_red(color(tab, -50.0, 2.0))
}

test "a drop right on a wire wets one side, and the same one when a lost GPU comes back" {
  set_time_limit(5m)
  tab = open_studio("Blank gel")
  drag(tab, "Wire", on_page(down_the_middle))
  drag(tab, "Rubine", [(0.0, 0.0)])
  redraw(tab)
  are_wet = [-6.0, 5.0].map(x => is_red(color(tab, x, 2.0)))
  expect are_wet[0] != are_wet[1]

  tab.lose_gpu()
  wait(8s)
  redraw(tab)
  expect [-6.0, 5.0].map(x => is_red(color(tab, x, 2.0))) == are_wet
}

fn grow_a_little(tab: BrowserTab) {
  tab.click("Steady")
  wait(200ms)
  tab.click("Pause")
}

test "whatever was done to a dish and when, it's the same to the pixel after each loss of the GPU" {
  set_time_limit(15m)
  tab = open_studio("Moth")
  drag(tab, "Aurel", [(-100.0, -50.0)])
  for k, tool in ["Wire", "Knife", "Tweezers", "Dropper"] {
    grow_a_little(tab)
    drag(tab, tool, [(-130.0, -60.0 + F64(k % 2) * 20.0), (-70.0, -60.0)])
  }

  drag(tab, "Outline", [(-200.0, -120.0), (200.0, -120.0), (200.0, 80.0), (-200.0, 80.0)])
  for _ in 0..2 {
    tab.click("Dip the edge")
    grow_a_little(tab)
    (old_age, picture) = (age(tab), saved_picture(tab))
    expect old_age != "Day 1, hour 0" and picture.size > 50_000
    tab.lose_gpu()
    wait(8s)
    expect age(tab) == old_age
    expect saved_picture(tab) == picture
  }
}

test "the page says that a dish is growing again, and choosing a pace ends the hurry" {
  set_time_limit(10m)
  tab = open_studio("Blank gel")
  tab.click("Fast")
  wait(600ms)
  tab.click("Polish and light it")
  expect age(tab) == "Day 1, hour 2"

  tab.lose_gpu()
  notice = "The browser took its GPU away, so the dish is growing again."
  expect becomes_true(10s, () => tab.is_visible(notice))
  tab.click("Pause")
  wait(1s)
  expect not tab.is_visible(notice) and age(tab) == "Day 1, hour 0"
}

test "at any time after the GPU is lost, a saved picture shows the dish or is refused" {
  set_time_limit(10m)
  tab = open_studio("Moth")
  picture = saved_picture(tab)
  tab.set_gpu_drawing(true)
  tab.lose_gpu(missing_for: 1s)
  for _ in 0..26 {
    tab.click("Save picture")
    wait(100ms)
  }

  expect tab.downloads().all(file => file.body == picture)
  expect tab.is_visible("The picture couldn't be saved.") and tab.downloads().size > 1
}
