// The person's moves, and what they make of a design.
import json { Json }
import ./design { Cue, Design }
import ./growth { Progress }
import ./hand { Drag, Portion }
import ./hours { Minute }

pub type Move = drag(Drag) | dip(Dip) | stop(Stop)
pub Move is Json { tag = :member("move") }

pub data Dip { minute: Minute, portion: Portion }

// Cancels the design's drops and dips after this minute.
pub data Stop { minute: Minute }

// A drag whose tool is still down, and its `index` among the moves. That needn't be the last, since
// a key can dip the edge meanwhile.
pub data UnderWay { drag: Drag, index: Size }

// Most drags are moves from their press. An outline is none until it's let go.
pub fn UnderWay.is_move(self) -> Bool { @drag.tool != :outline }

pub fn Move.began(self) -> Minute {
  match self {
    :drag(drag) => drag.pressed()
    :dip(dip) => dip.minute
    :stop(stop) => stop.minute
  }
}

pub fn Move.ended(self) -> Minute {
  if self is :drag(drag) { drag.lifted } else { @began() }
}

fn Move.cues(self, number: Int) -> List<Cue> {
  match self {
    :drag(drag) => drag.cues(number)
    :dip(dip) => [Cue { minute: dip.minute, mark: :dip(dip.portion.salt, 12 * dip.portion.dose()) }]
    :stop(_) => []
  }
}

// Each move is numbered by its place in the list. Only a dip's or a stop's place ever changes, and
// those don't use their numbers.
fn cues_of(moves: [Move], from: Size) -> List<Cue> {
  var cues = List<Cue>()
  for k in from..moves.size { cues.append(moves[k].cues(k)) }
  cues
}

// What's left of the design's own cues. Its wires are all laid at the start, so they're never lost.
pub fn unstopped(design: Design, moves: [Move]) -> Design {
  Design { ..design, cues: design.cues.filter(cue => not moves.any(move => move.cancels(cue))) }
}

fn Move.cancels(self, cue: Cue) -> Bool { self is :stop(stop) and cue.minute > stop.minute }

// Within a minute, the design goes first, and then the person's moves in the order made.
pub fn added_to(design: Design, moves: [Move]) -> Design {
  var whole = unstopped(design, moves)
  whole.cues.append(cues_of(moves, from: 0))
  whole
}

// How far the dish had got just before each of the last two moves began, so that Undo can go
// straight there. `cues` has those of the design and the moves. An outline that's `under_way` may
// turn out to be a move, so it counts as one of the two.
pub fn bookmarks(cues: [Cue], moves: [Move], under_way: UnderWay?) -> List<Progress> {
  claim result.size <= 2

  var found = List<Progress>()
  if under_way is some(outline) and not outline.is_move() {
    found.push(progress_without(cues_of(moves, from: outline.index), cues, outline.drag.pressed()))
  }

  for k in reverse 0..moves.size {
    if found.size == 2 { break }
    found.push(progress_without(cues_of(moves, from: k), cues, moves[k].began()))
  }

  found
}

fn progress_without(later: [Cue], cues: [Cue], minute: Minute) -> Progress {
  left_out = later.count(cue => cue.minute <= minute)
  Progress { minute, cues: cues.count(cue => cue.minute <= minute) - left_out }
}
