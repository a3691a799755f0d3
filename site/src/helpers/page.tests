// Working the page as a person does, and reading back what it says.
import shading { Vec2, vec2 }
import test_tabs { BrowserTab, becomes_true, css, open_blank_tab, open_tab, wait }
import ../dish { Dish }
import ../journal { Journal }
import ../moves
import ./dishes { can_seep }

// The GPU is drawn in software, so the dish is paused, and there are few frames. The canvas has one
// pixel for each of the dish's units.
pub fn open_studio(pattern: Str) -> BrowserTab {
  tab = open_blank_tab()
  tab.add_gpu()
  tab.resize(536 + 320, 416)
  tab.set_frame_rate(10)
  tab.visit("/")
  tab.set_gpu_drawing(false)
  tab.click("Pause")
  tab.click(pattern)
  tab
}

// This is much quicker, but nothing is drawn and no time passes.
pub fn open_without_gpu(pattern: Str) -> BrowserTab {
  tab = open_tab("/")
  tab.resize(536 + 320, 416)
  for button in ["Pause", pattern] { tab.click(button) }
  tab
}

// ## The pointer and the keys

pub fn point(tab: BrowserTab, x: F64, y: F64) { tab.point_at(css("canvas"), 268.0 + x, 208.0 + y) }

pub fn hold_along(tab: BrowserTab, path: [(F64, F64)]) {
  for k, (x, y) in path {
    point(tab, x, y)
    if k == 0 { tab.pointer_down() }
  }
}

// Presses a tool's or a salt's button, and then drags along the path and lets go.
pub fn drag(tab: BrowserTab, button: Str, path: [(F64, F64)]) {
  tab.click(button)
  hold_along(tab, path)
  tab.pointer_up()
}

pub fn touch_the_gel(tab: BrowserTab) {
  point(tab, 0.0, 0.0)
  tab.pointer_down()
  tab.pointer_up()
}

pub fn on_page(path: [Vec2]) -> List<(F64, F64)> { path.map(place => (F64(place.x), F64(place.y))) }

pub fn hold_key(tab: BrowserTab, key: Str, repeats: Int) {
  tab.key_down(key)
  for _ in 0..repeats { tab.key_repeat(key) }
  tab.key_up(key)
}

// ## The book

pub const switch = "Finish each dish and go on"

pub const question = "Throw this dish away?"

pub fn chosen_pattern(tab: BrowserTab) -> List<Text> {
  tab.texts(css(".patterns [aria-pressed=true]"))
}

// ## Time

pub fn chosen_pace(tab: BrowserTab) -> List<Text> {
  tab.texts(css(".segmented [aria-pressed=true]"))
}

pub fn age(tab: BrowserTab) -> Text { tab.texts(css(".age")).join("") }

pub fn minute(tab: BrowserTab) -> Int {
  tab.value("Timeline").to_int() else panic("the timeline should be at a minute")
}

pub fn last_minute(tab: BrowserTab) -> Int {
  tab.attribute("Timeline", "max")?.to_int() else panic("the timeline should have an end")
}

pub fn is_hurrying(tab: BrowserTab) -> Bool { tab.count(css(".notice[role=status]")) > 0 }

// Waits for any hurry to end.
pub fn settle(tab: BrowserTab) {
  wait(200ms)
  expect becomes_true(10s, () => not is_hurrying(tab))
}

// Grows past the hour first, if the timeline doesn't reach it.
pub fn go_to_hour(tab: BrowserTab, hour: Int) {
  if last_minute(tab) < hour * 60 {
    tab.click("Fast")
    expect becomes_true(10s, () => last_minute(tab) > hour * 60)
  }

  tab.type("Timeline", "{hour * 60}")
  settle(tab)
  expect_paused_at(tab, hour)
}

pub fn expect_paused_at(tab: BrowserTab, hour: Int) {
  expect age(tab) == "Day 1, hour {hour}" and minute(tab) == hour * 60
  expect chosen_pace(tab) == ["Pause"]
}

// ## Moves

pub fn count_moves(tab: BrowserTab) -> Int { tab.count(css(".marks .move")) }

pub fn undo(tab: BrowserTab) {
  tab.click("Undo")
  settle(tab)
}

pub fn redo(tab: BrowserTab) {
  tab.click("Redo")
  settle(tab)
}

// A hurry from the start would show an earlier hour in one of the first frames.
pub fn undo_at_once(tab: BrowserTab, hour: Int) {
  tab.click("Undo")
  for _ in 0..3 {
    wait(100ms)
    expect age(tab) == "Day 1, hour {hour}" and not is_hurrying(tab)
  }
}

// ## Files

pub fn saved_dish(tab: BrowserTab) -> Text {
  tab.click("Save dish")
  wait(200ms)
  file = tab.downloads().last() else panic("there should be a download")
  expect file.name == "rings-in-the-gel.dish"
  file.text()
}

pub fn open_dish(tab: BrowserTab, file: [u8]) {
  tab.add_file("chosen.dish", "application/octet-stream", file)
  tab.type(css("input[type=file]"), "chosen.dish")
  wait(100ms)
}

pub fn saved_journal(tab: BrowserTab) -> Journal {
  journal.read(saved_dish(tab)) else panic("the page's file should open")
}

// A test can't read the page's cells, so this makes the marks in the page's file on a dish of its
// own. That takes no steps, so no salt has seeped.
pub fn marked_dish(tab: BrowserTab) -> Dish {
  saved = saved_journal(tab)
  design = moves.added_to(saved.pattern.design(saved.seed), saved.moves)
  var dish = Dish(design.outline, saved.seed)
  for cue in design.cues.sorted_by(cue => cue.minute) {
    if cue.minute <= saved.minute { dish.apply(cue.mark) }
  }

  dish
}

pub fn are_parted(tab: BrowserTab, one: (F32, F32), other: (F32, F32)) -> Bool {
  not can_seep(marked_dish(tab), vec2(one.0, one.1), vec2(other.0, other.1))
}
