// The person's moves, and what they make of a design.
import ./design { Cue, Design }
import ./growth { Progress }
import ./hand { Drag, Minute, Portion }

pub type Move = drag(Drag) | dip(Dip)

pub data Dip { minute: Minute, portion: Portion }

pub fn Move.began(self) -> Minute {
  match self {
    :drag(drag) => drag.pressed()
    :dip(dip) => dip.minute
  }
}

pub fn Move.ended(self) -> Minute {
  if self is :drag(drag) { drag.lifted } else { @began() }
}

fn Move.cues(self) -> List<Cue> {
  match self {
    :drag(drag) => drag.cues()
    :dip(dip) => [Cue { step: dip.minute, mark: :dip(dip.portion.salt, 12 * dip.portion.dose()) }]
  }
}

// Within a minute, the design goes first, and then the person's moves in the order made.
pub fn added_to(take design: Design, moves: [Move]) -> Design {
  for move in moves { design.cues.append(move.cues()) }
  design
}

// How far the dish had got just before each of the last two moves began, so that Undo can go
// straight there. `cues` has those of the design and the moves. An outline that's `drawing` may
// turn out to be a move, so it counts as the last.
pub fn bookmarks(cues: [Cue], moves: [Move], drawing: Drag?) -> List<Progress> {
  var found = List<Progress>()
  if drawing is some(drag) { found.push(progress_without([], cues, drag.pressed())) }
  for k in reverse 0..moves.size {
    if found.size == 2 { break }
    found.push(progress_without(moves[k..], cues, moves[k].began()))
  }

  found
}

fn progress_without(moves: [Move], cues: [Cue], minute: Minute) -> Progress {
  left_out = moves.sum(move => move.cues().count(cue => cue.step <= minute))
  Progress { steps: minute, cues: cues.count(cue => cue.step <= minute) - left_out }
}
