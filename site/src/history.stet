// All that the person has done to a dish.
import ./hand { Drag }
import ./moves { Move }

// The moves are in the order made, whatever their minutes. One is `held` while its tool is down.
// That needn't be the last, since a key can dip the edge meanwhile.
pub type History { pub readonly moves: List<Move> = [], held: Size? = none }
  claim if @held is some(k) { k < @moves.size }

pub fn History.new() -> History { History {} }

pub fn History.add(edit self, take move: Move) {
  claim identical(@moves, old @moves + [move])

  @moves.push(move)
}

// Adds a drag that has just begun, or brings the one that's held up to date.
pub fn History.hold(edit self, take drag: Drag) {
  if @held is some(k) {
    @moves[k] = :drag(drag)
  } else {
    @add(:drag(drag))
    @held = @moves.size - 1
  }
}

pub fn History.let_go(edit self) { @held = none }
