// A design is a pattern maker's plan for a dish: its outline, and what to do to it when.
import shading { Vec2 }
import ./dish { Mark }
import ./salts { Salt }

pub data Move { step: Int, mark: Mark }

// The dish is finished after `steps`.
pub data Design { outline: List<Vec2>, steps: Int, moves: List<Move> = [] }

pub fn Design.wire(edit self, take path: List<Vec2>) {
  @moves.push(Move { step: 0, mark: :line(:wire, path) })
}

pub fn Design.place(edit self, step: Int, salt: Salt, center: Vec2, measures: F32) {
  @moves.push(Move { step, mark: :drop(salt, center, measures) })
}

pub fn Design.dip(edit self, step: Int, salt: Salt, measures: F32) {
  @moves.push(Move { step, mark: :dip(salt, measures) })
}
