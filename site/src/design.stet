// A design is a pattern maker's plan for a dish: its outline, and what to do to it when.
import shading { Vec2 }
import ./dish { Mark }
import ./salts { Salt }

// A mark, and the step at which it's made.
pub data Cue { step: Size, mark: Mark }

// The dish is finished after `steps`.
pub data Design { outline: List<Vec2>, steps: Int, cues: List<Cue> = [] }

// One of a design's drops or dips.
pub data Pour { minute: Size, salt: Salt, is_dip: Bool }

pub fn Design.pours(self) -> List<Pour> {
  @cues.filter_map(cue => match cue.mark {
    :drop(salt, _, _) => Pour { minute: cue.step, salt, is_dip: false }
    :dip(salt, _) => Pour { minute: cue.step, salt, is_dip: true }
    :line(_, _) | :lay(_, _) | :join(_, _) => none
  })
}

pub fn next_pour(pours: [Pour], after: Int) -> Pour? {
  claim if result is some(next) {
    pours.has(next)
      and next.minute > after
      and every pour in pours { not (after < pour.minute < next.minute) }
  } else {
    every pour in pours { pour.minute <= after }
  }

  pours.filter(pour => pour.minute > after).min_by(pour => pour.minute)
}

pub fn Design.wire(edit self, take path: List<Vec2>) {
  @cues.push(Cue { step: 0, mark: :line(:wire, path) })
}

pub fn Design.place(edit self, step: Size, salt: Salt, center: Vec2, measures: F32) {
  @cues.push(Cue { step, mark: :drop(salt, center, measures) })
}

pub fn Design.dip(edit self, step: Size, salt: Salt, measures: F32) {
  @cues.push(Cue { step, mark: :dip(salt, measures) })
}
