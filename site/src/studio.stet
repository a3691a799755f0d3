// The dish that's on the page: its design, what the person has done to it, and how it's shown.
import ./design { Cue, Design, next_pour }
import ./growth { Progress }
import ./history { Deed, History }
import ./hours { Minute }
import ./journal { Journal }
import ./moves
import ./patterns { Pattern }
import ./timing

// Each dish has the next number, which is also its seed unless it came from a file.
pub var dish_number: Size = 0
pub var seed: Size = 0
pub var pattern = Pattern.agate
pub var is_polished = false

pub var history = History()
pub live moves_made = @history.moves()

// How many of the person's deeds have given the dish something new to follow.
var revisions = 0

// This changes whenever the dish has to look again at its cues and its goal.
pub live edition = @revisions + timing.jumps

live design = @pattern.design(@seed)
pub live pours = moves.unstopped(@design, @moves_made).pours()
pub live coming_pour = next_pour(@pours, after: timing.minute)

// Where the timeline ends.
pub live end: Minute = max(timing.oldest, @design.last_minute)

pub fn whole_design() -> Design { moves.added_to(@design, @moves_made) }

pub fn bookmarks(cues: [Cue]) -> List<Progress> {
  moves.bookmarks(cues, @moves_made, @history.under_way)
}

// Replaces the dish with a new one, at its start.
pub fn begin(take journal: Journal) {
  (@pattern, @seed) = (journal.pattern, journal.seed)
  @dish_number += 1
  @history = History(saved: journal.moves)
  @is_polished = false
  timing.restart(journal.oldest)
}

pub fn set_polished(is_on: Bool) { @is_polished = is_on }

// Returns whether the dish has anything new to follow.
pub fn record(take deed: Deed) -> Bool {
  is_new = @history.record(deed)
  if is_new { @revisions += 1 }
  is_new
}

// Each of these returns the minute that the dish then has to jump to, if it did anything.
pub fn undo() -> Minute? { @history.undo() }

pub fn redo() -> Minute? { @history.redo() }

// It reads the live list, so that a touch which changes no move doesn't compare them all again.
pub fn is_unsaved() -> Bool { @moves_made != @history.saved }

pub fn note_saved() { @history.note_saved() }
