import test_tabs { BrowserTab, TestColor, css, open_blank_tab, open_tab, wait }

with test_tabs

// The GPU is drawn in software, so the dish is paused, and there are few frames. The canvas has one
// pixel for each of the dish's units.
fn open_studio(pattern: Str) -> BrowserTab {
  tab = open_blank_tab()
  tab.add_gpu()
  tab.resize(536 + 320, 416)
  tab.set_frame_rate(10)
  tab.visit("/")
  tab.set_gpu_drawing(false)
  tab.click("Pause")
  tab.click(pattern)
  tab
}

fn redraw(tab: BrowserTab) {
  wait(100ms)
  tab.set_gpu_drawing(true)
  wait(200ms)
  tab.set_gpu_drawing(false)
}

fn color(tab: BrowserTab, x: F64, y: F64) -> TestColor {
  tab.color_at(css("canvas"), 268.0 + x, 208.0 + y)
}

fn is_mat(seen: TestColor) -> Bool { 8 < seen.g < 50 and seen.g - seen.r < 8 }

fn is_gel(seen: TestColor) -> Bool {
  60 < seen.g < 120 and seen.r + 15 < seen.g < seen.b < seen.g + 20
}

fn is_brass(seen: TestColor) -> Bool { seen.r > seen.g > seen.b + 20 }

fn is_blue(seen: TestColor) -> Bool { seen.b > seen.g + 25 and seen.b > seen.r + 60 }

fn is_green(seen: TestColor) -> Bool { seen.g > seen.b + 20 and seen.g > seen.r + 40 }

test "the moth has wings of gel on the mat, with wires between them and drops on them" {
  set_time_limit(5m)
  tab = open_studio("Moth")
  redraw(tab)
  expect is_gel(color(tab, 100.0, -50.0)) and is_mat(color(tab, 0.0, -120.0))
  expect is_brass(color(tab, 125.0, 9.0)) and is_gel(color(tab, 125.0, -10.0))
  expect is_green(color(tab, 153.0, -78.0)) and is_blue(color(tab, -101.0, 102.0))
}

test "a browser without WebGPU is told so" {
  tab = open_tab("/")
  expect tab.is_visible("This page needs a browser that has WebGPU.")
}
