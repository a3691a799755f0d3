// The time of the dish that's on the page: how old it is, and how fast it's growing.
import ./hours { Minute }

// A tick is a sixtieth of a second.
pub table Pace | title: Str | steps_per_tick: Int {
  paused       | "Pause"    | 0
  slow         | "Slow"     | 1
  steady       | "Steady"   | 4
  fast         | "Fast"     | 12
}

pub var pace = Pace.steady

// The pace to go on at after a pause.
var last_pace = Pace.steady

// The minute that's on show, the one that the dish is at or is hurrying to, and the oldest that it
// has been.
pub var minute: Minute = 0
pub var goal: Minute = 0
pub var oldest: Minute = 0

// How many times the dish has been sent to a chosen minute.
pub var jumps = 0

// Whether the dish has yet to be given some of this minute's marks.
var is_behind = false
pub live is_hurrying = @minute < @goal or @is_behind

// Whether the GPU has been lost since the dish began, and since the person last chose a time.
pub var has_lost_gpu = false

// A dish hurries to its goal. Otherwise nothing grows while it's polished.
pub fn steps_per_tick(is_polished: Bool) -> Int {
  if @minute < @goal { return min(Pace.fast.steps_per_tick, @goal - @minute) }
  if is_polished { 0 } else { @pace.steps_per_tick }
}

// Choosing a pace ends any hurry.
pub fn set_pace(chosen: Pace) {
  @pace = chosen
  if chosen != :paused { @last_pace = chosen }
  @goal = @minute
}

pub fn toggle_pause() {
  set_pace(if @pace == :paused { @last_pace } else { :paused })
}

// Pauses the dish at this minute, which it may have to hurry to.
pub fn jump_to(chosen: Minute) {
  @pace = :paused
  @has_lost_gpu = false
  (@minute, @goal) = (min(@minute, chosen), chosen)
  @jumps += 1
}

// A new dish keeps the last one's pace.
pub fn restart(oldest: Minute) {
  (@minute, @goal, @oldest) = (0, 0, oldest)
  (@is_behind, @has_lost_gpu) = (false, false)
}

pub fn note_progress(reached: Minute, is_behind: Bool) {
  (@minute, @is_behind) = (reached, is_behind)
  (@goal, @oldest) = (max(@goal, reached), max(@oldest, reached))
}

pub fn note_lost_gpu() { @has_lost_gpu = true }
