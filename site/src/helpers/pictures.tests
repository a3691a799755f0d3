// Reading the page's picture. Places are in units from the middle, as `open_studio` lays it out.
import test_tabs { BrowserTab, TestColor, css, wait }

pub fn redraw(tab: BrowserTab) {
  wait(100ms)
  tab.set_gpu_drawing(true)
  wait(200ms)
  tab.set_gpu_drawing(false)
}

// The pointer and the focus leave the dish first, or the tool's ring would be in the picture.
pub fn saved_picture(tab: BrowserTab) -> List<u8> {
  tab.hover("Save picture")
  tab.focus("Save picture")
  tab.set_gpu_drawing(true)
  wait(200ms)
  tab.click("Save picture")
  wait(200ms)
  tab.set_gpu_drawing(false)
  (tab.downloads().last() else panic("there should be a download")).body
}

pub fn color(tab: BrowserTab, x: F64, y: F64) -> TestColor {
  tab.color_at(css("canvas"), 268.0 + x, 208.0 + y)
}

pub fn brightness(seen: TestColor) -> Int { seen.r + seen.g + seen.b }

pub fn is_red(seen: TestColor) -> Bool { seen.r > seen.g + 80 and seen.g < seen.b + 30 }

pub fn is_gold(seen: TestColor) -> Bool { seen.r > seen.g > seen.b + 60 }

pub fn is_green(seen: TestColor) -> Bool { seen.g > seen.b + 20 and seen.g > seen.r + 40 }

pub fn is_blue(seen: TestColor) -> Bool { seen.b > seen.g + 25 and seen.b > seen.r + 60 }

pub fn is_white(seen: TestColor) -> Bool { min(seen.r, min(seen.g, seen.b)) > 135 }

pub fn is_gel(seen: TestColor) -> Bool {
  60 < seen.g < 120 and seen.r + 15 < seen.g < seen.b < seen.g + 20
}

pub fn is_mat(seen: TestColor) -> Bool { 8 < seen.g < 50 and seen.g - seen.r < 8 }

pub fn is_brass(seen: TestColor) -> Bool { seen.r > seen.g > seen.b + 20 }
