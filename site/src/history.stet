// All that the person has done to a dish.
import ./hand { Drag }
import ./hours { Minute }
import ./moves { Move }

// The moves are in the order begun, whatever their minutes. One is `held` while its tool is down.
// That needn't be the last, since a key can dip the edge meanwhile. An outline is no move until
// it's cut, so till then its place is `reserved`. `saved` has the moves that were last saved or
// opened.
pub type History {
  pub readonly moves: List<Move> = [],
  pub readonly undone: List<Move> = [],
  held: Size? = none,
  pub readonly reserved: Size? = none,
  saved: List<Move> = [],
}
  claim if @held is some(k) { k < @moves.size }
  claim if @reserved is some(k) { k <= @moves.size and @held is none }
  // Only Undo takes a move away, and only the one that's still being made can change. The rest keep
  // their order, though a drag may come in at the place that was reserved for it.
  claim every method except [undo] {
    if old @reserved is some(place) and @held == place {
      identical(@moves[..place] + @moves[place + 1..], old @moves)
    } else {
      @moves.size >= old @moves.size and every k in 0..old @moves.size {
        old @held == k or identical(@moves[k], (old @moves)[k])
      }
    }
  }
  // Nothing but saving makes a move count as saved.
  claim every method except [note_saved] { identical(@saved, old @saved) }

pub fn History.new(saved: [Move] = []) -> History { History { moves: saved, saved } }

pub fn History.is_unsaved(self) -> Bool { @moves != @saved }

pub fn History.note_saved(edit self) { @saved = @moves }

pub fn History.add(edit self, take move: Move) {
  claim identical(@moves, old @moves + [move]) and @undone.is_empty()

  @moves.push(move)
  @undone = []
}

// A tool has been pressed, and its drag goes before whatever is done from now on.
pub fn History.reserve(edit self) {
  claim @reserved == @moves.size

  (@held, @reserved) = (none, @moves.size)
}

// Adds a drag that has just become a move, or brings the one that's held up to date.
pub fn History.hold(edit self, take drag: Drag) {
  claim if old @reserved is some(k) {
    @held == k and identical(@moves[k], :drag(drag)) and @undone.is_empty()
  }

  if @held is some(k) {
    @moves[k] = :drag(drag)
  } else {
    k = @reserved.take() else @moves.size
    @moves.insert(k, :drag(drag))
    (@held, @undone) = (k, [])
  }
}

pub fn History.let_go(edit self) { (@held, @reserved) = (none, none) }

// Returns the minute to show, or none if there's nothing to undo.
pub fn History.undo(edit self) -> Minute? {
  claim if (old @moves).last() is some(last) {
    result == last.began()
      and identical(@moves + [last], old @moves)
      and identical(@undone, old @undone + [last])
  } else {
    result is none and identical(self, old self)
  }

  move = try @moves.pop()
  (@held, @reserved) = (none, none)
  @undone.push(move)
  move.began()
}

pub fn History.redo(edit self) -> Minute? {
  claim if (old @undone).last() is some(last) {
    result == last.ended()
      and identical(@moves, old @moves + [last])
      and identical(@undone + [last], old @undone)
  } else {
    result is none and identical(self, old self)
  }

  move = try @undone.pop()
  @moves.push(move)
  move.ended()
}
