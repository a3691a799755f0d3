// What the person has chosen, and what the page tells them about their dish.
import router
import shading { Vec2 }
import widgets/dialog
import ./cursor { Cursor }
import ./design { Cue, Design, next_pour }
import ./growth { Progress }
import ./hand { Grip, Portion, Strength, Tool, Touch }
import ./history { Deed, History }
import ./hours { Minute }
import ./journal { Journal }
import ./moves { Dip, Stop }
import ./patterns { Pattern }
import ./salts { Salt }

// A tick is a sixtieth of a second.
pub table Pace | title: Str | steps_per_tick: Int {
  paused       | "Pause"    | 0
  slow         | "Slow"     | 1
  steady       | "Steady"   | 4
  fast         | "Fast"     | 12
}

pub var pattern = Pattern.agate
pub var pace = Pace.steady
pub var is_polished = false

// The pace to go on at after a pause.
var last_pace = Pace.steady

// The minute that's on show, the one that the dish is at or is hurrying to, and the oldest that it
// has been.
pub var minute: Minute = 0
pub var goal: Minute = 0
var oldest: Minute = 0

// Where the timeline ends.
pub live end: Minute = max(@oldest, @design.last_minute)

// Whether the dish has yet to be given some of this minute's marks.
var is_behind = false
pub live is_hurrying = @minute < @goal or @is_behind

// Whether the GPU has been lost since the dish began, and since the person last chose a time.
pub var has_lost_gpu = false

// This goes up whenever the dish has to look again at its cues and its goal.
pub var edition = 0

// A dish hurries to its goal. Otherwise nothing grows while it's polished.
pub live steps_per_tick = if @minute < @goal {
  min(Pace.fast.steps_per_tick, @goal - @minute)
} else if @is_polished {
  0
} else {
  @pace.steps_per_tick
}

// Each dish has the next number, which is also its seed unless it came from a file.
pub var dish_number: Size = 0
pub var seed: Size = 0

live design = @pattern.design(@seed)
pub live pours = moves.unstopped(@design, @moves_made).pours()
pub live coming_pour = next_pour(@pours, after: @minute)

// Until the person takes over, each dish is polished when it's finished, and the next one follows.
pub var is_touring = true

// Whether the person turned the book's switch off themselves, and haven't turned it on since.
var is_tour_refused = false

const time_on_show = 15s

task tour {
  run while @is_touring and @is_polished and @pace != :paused

  await sleep(time_on_show)
  await start_over(@pattern.next())
}

task warn_before_leaving {
  run while is_unsaved()

  await router.ask_before_leaving("Leave this dish? It isn't saved.")
}

pub fn set_touring(is_on: Bool) {
  @is_touring = is_on
  @is_tour_refused = not is_on
}

pub fn start_over(chosen: Pattern) {
  if not await may_replace() { return }
  begin(Journal(chosen, seed: @dish_number + 1))
  @is_touring = chosen != :blank and not @is_tour_refused
}

pub fn open(take saved: Journal) {
  if not await may_replace() { return }
  chosen = saved.minute
  begin(saved)
  go_to(chosen)
}

// Keeping a dish also stops the book, or it would soon ask again.
fn may_replace() -> Bool {
  if not is_unsaved() { return true }
  is_unwanted = await dialog.confirm(
    "Throw this dish away?",
    detail: "It has changes that aren't saved, and they can't be brought back.",
    accept: "Throw it away",
    decline: "Keep it",
    is_destructive: true,
  )
  if not is_unwanted { @is_touring = false }
  is_unwanted
}

pub fn begin(take journal: Journal) {
  (@pattern, @seed) = (journal.pattern, journal.seed)
  @dish_number += 1
  @history = History(saved: journal.moves)
  (@minute, @goal, @oldest, @is_behind) = (0, 0, journal.oldest, false)
  @is_polished = false
  @has_lost_gpu = false
}

pub fn save() {
  journal = Journal {
    ..Journal(@pattern, @seed),
    minute: @goal,
    oldest: @oldest,
    moves: @moves_made,
  }

  file = Files.from_bytes("rings-in-the-gel.dish", "application/octet-stream", journal.write())
  Files.download(file)
  @history.note_saved()
}

pub fn toggle_polish() {
  if @is_polished { take_over() } else { @is_polished = true }
  put_away()
}

fn take_over() {
  @is_polished = false
  @is_touring = false
}

// Choosing a pace ends any hurry.
pub fn set_pace(chosen: Pace) {
  @pace = chosen
  if chosen != :paused { @last_pace = chosen }
  @goal = @minute
}

pub fn toggle_pause() {
  set_pace(if @pace == :paused { @last_pace } else { :paused })
}

// Pauses the dish at this minute, which it may have to hurry to.
pub fn go_to(chosen: Minute) {
  break_off()
  @pace = :paused
  @is_touring = false
  @has_lost_gpu = false
  (@minute, @goal) = (min(@minute, chosen), chosen)
  @edition += 1
}

pub fn note_lost_gpu() { @has_lost_gpu = true }

pub fn whole_design() -> Design { moves.added_to(@design, @moves_made) }

pub fn bookmarks(cues: [Cue]) -> List<Progress> {
  moves.bookmarks(cues, @moves_made, @history.under_way)
}

pub fn report(reached: Minute, has_marks_due: Bool, is_finished: Bool) {
  (@minute, @is_behind) = (reached, has_marks_due)
  (@goal, @oldest) = (max(@goal, reached), max(@oldest, reached))
  if is_finished and @is_touring { @is_polished = true }
}

// ## Working by hand

pub var tool = Tool.dropper
pub var salt = Salt.rubine
pub var strength: Strength = 3
pub var history = History()
pub live moves_made = @history.moves()

// Where the tool is, unless it has been put away.
pub var place: Vec2? = none

pub live is_down = @history.under_way is not none
pub live cursor = Cursor { tool: @tool, place: @place, drag: @history.under_way?.drag }

live portion = Portion { salt: @salt, strength: @strength }
live grip = Grip { tool: @tool, portion: @portion }

pub fn is_unsaved() -> Bool { @history.is_unsaved() }

pub fn pick_up(chosen: Tool) {
  @tool = chosen
  take_over()
  put_away()
}

pub fn fill_dropper(chosen: Salt) {
  @salt = chosen
  pick_up(:dropper)
}

pub fn set_strength(notch: Strength) { @strength = notch }

pub fn dip_edge() { work(:add(:dip(Dip { minute: @minute, portion: @portion }))) }

pub fn stop_design() {
  if @coming_pour is none { return }
  _ = record(:add(:stop(Stop { minute: @minute })))
  @is_touring = false
}

// Any press keeps the dish. On a polished one, it only moves the lamp.
pub fn press(pointer: Vec2) {
  @is_touring = false
  touch = aim_at(pointer)
  if @is_polished { break_off() } else { work(:press(@tool, touch)) }
}

pub fn move_to(pointer: Vec2) {
  touch = aim_at(pointer)
  if @is_down { work(:move_to(touch)) }
}

pub fn let_go() { work(:let_go(@grip.touch(@place else return, @minute))) }

// For a key, which is let go at once. A tool that's dragged stays down until the next time.
pub fn press_or_let_go(pointer: Vec2) {
  if @is_down {
    let_go()
  } else {
    press(pointer)
    if @tool is :dropper | :tweezers { let_go() }
  }
}

fn break_off() {
  if @is_down { work(:break_off(@minute)) }
}

// Takes the tool off the picture, which breaks off any drag.
pub fn put_away() {
  break_off()
  @place = none
}

fn aim_at(pointer: Vec2) -> Touch {
  touch = @grip.touch(pointer, @minute)
  @place = touch.place()
  touch
}

fn work(take deed: Deed) {
  if record(deed) { take_over() }
}

fn record(take deed: Deed) -> Bool {
  is_news = @history.record(deed)
  if is_news { @edition += 1 }
  is_news
}

pub fn undo() { go_to(@history.undo() else return) }

pub fn redo() { go_to(@history.redo() else return) }
