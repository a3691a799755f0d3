// A design is a pattern maker's plan for a dish: its outline, and what to do to it when.
import shading { Vec2 }
import ./dish { Mark }
import ./hours { Minute }
import ./salts { Salt }

// A mark, and the minute at which it's made.
pub data Cue { minute: Minute, mark: Mark }

// The dish is finished once it has reached `last_minute`.
pub data Design { outline: List<Vec2>, last_minute: Int, cues: List<Cue> = [] }

// One of a design's drops or dips.
pub data Pour { minute: Minute, salt: Salt, is_dip: Bool }

pub fn Design.pours(self) -> List<Pour> {
  @cues.filter_map(cue => match cue.mark {
    :drop(salt, _, _) => Pour { minute: cue.minute, salt, is_dip: false }
    :dip(salt, _) => Pour { minute: cue.minute, salt, is_dip: true }
    :line(_) | :join(_, _) => none
  })
}

pub fn next_pour(pours: [Pour], after: Int) -> Pour? {
  claim if result is some(next) {
    pours.has(next)
      and next.minute > after
      and every pour in pours { not (after < pour.minute < next.minute) }
  } else {
    every pour in pours { pour.minute <= after }
  }

  pours.filter(pour => pour.minute > after).min_by(pour => pour.minute)
}

pub fn Design.wire(edit self, take path: List<Vec2>) {
  @cues.push(Cue { minute: 0, mark: :line(:wire(path, :design)) })
}

pub fn Design.place(edit self, minute: Minute, salt: Salt, center: Vec2, measures: F32) {
  @cues.push(Cue { minute, mark: :drop(salt, center, measures) })
}

pub fn Design.dip(edit self, minute: Minute, salt: Salt, measures: F32) {
  @cues.push(Cue { minute, mark: :dip(salt, measures) })
}
