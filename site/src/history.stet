// All that the person has done to a dish.
import ./hand { Drag, Minute }
import ./moves { Move }

// The moves are in the order made, whatever their minutes. One is `held` while its tool is down.
// That needn't be the last, since a key can dip the edge meanwhile. `saved` has the moves that
// were last saved or opened.
pub type History {
  pub readonly moves: List<Move> = [],
  pub readonly undone: List<Move> = [],
  held: Size? = none,
  saved: List<Move> = [],
}
  claim if @held is some(k) { k < @moves.size }
  // Only Undo takes a move away, and only the one that's still being made can change.
  claim every method except [undo] {
    @moves.size >= old @moves.size
      and every k in 0..old @moves.size { old @held == k or identical(@moves[k], (old @moves)[k]) }
  }
  // Nothing but saving makes a move count as saved.
  claim every method except [note_saved] { identical(@saved, old @saved) }

pub fn History.new(saved: [Move] = []) -> History { History { moves: saved, saved } }

pub fn History.is_unsaved(self) -> Bool { @moves != @saved }

pub fn History.note_saved(edit self) { @saved = @moves }

pub fn History.add(edit self, take move: Move) {
  claim identical(@moves, old @moves + [move]) and @undone.is_empty()

  @moves.push(move)
  @undone = []
}

// Adds a drag that has just begun, or brings the one that's held up to date.
pub fn History.hold(edit self, take drag: Drag) {
  if @held is some(k) {
    @moves[k] = :drag(drag)
  } else {
    @add(:drag(drag))
    @held = @moves.size - 1
  }
}

pub fn History.let_go(edit self) { @held = none }

// Returns the minute to show, or none if there's nothing to undo.
pub fn History.undo(edit self) -> Minute? {
  claim if (old @moves).last() is some(last) {
    result == last.began()
      and identical(@moves + [last], old @moves)
      and identical(@undone, old @undone + [last])
  } else {
    result is none and identical(self, old self)
  }

  move = try @moves.pop()
  @held = none
  @undone.push(move)
  move.began()
}

pub fn History.redo(edit self) -> Minute? {
  claim if (old @undone).last() is some(last) {
    result == last.ended()
      and identical(@moves, old @moves + [last])
      and identical(@undone + [last], old @undone)
  } else {
    result is none and identical(self, old self)
  }

  move = try @undone.pop()
  @moves.push(move)
  move.ended()
}
