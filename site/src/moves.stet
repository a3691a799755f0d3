// The person's moves, and what they make of a design.
import ./design { Cue, Design }
import ./hand { Drag, Minute, Portion }

pub type Move = drag(Drag) | dip(Dip)

pub data Dip { minute: Minute, portion: Portion }

pub fn Move.began(self) -> Minute {
  match self {
    :drag(drag) => drag.pressed()
    :dip(dip) => dip.minute
  }
}

pub fn Move.ended(self) -> Minute {
  if self is :drag(drag) { drag.lifted } else { @began() }
}

fn Move.cues(self) -> List<Cue> {
  match self {
    :drag(drag) => drag.cues()
    :dip(dip) => [Cue { step: dip.minute, mark: :dip(dip.portion.salt, 12 * dip.portion.dose()) }]
  }
}

// Within a minute, the design goes first, and then the person's moves in the order made.
pub fn added_to(take design: Design, moves: [Move]) -> Design {
  for move in moves { design.cues.append(move.cues()) }
  design
}
