// All that the person has done to a dish, including the drag that's under way.
import ./hand { Drag, Tool, Touch }
import ./hours { Minute }
import ./moves { Move, UnderWay }

// What the person can do, other than Undo and Redo. A drag begins with a `press`, and ends in one
// of two ways. If it's `let_go`, its tool finishes the job. A `break_off` leaves it as far as it
// got.
pub type Deed = add(Move) | press(Tool, Touch) | move_to(Touch) | let_go(Touch) | break_off(Minute)

// `saved` has the moves that were last saved or opened.
pub type History {
  finished: List<Move> = [],
  pub readonly under_way: UnderWay? = none,
  pub readonly undone: List<Move> = [],
  pub readonly saved: List<Move> = [],
}
  claim if @under_way is some(current) { current.index <= @finished.size }
  // A wire's last end isn't joined while it's still being laid.
  claim if @under_way is some(current) { current.drag.joins != :both }
  // Only Undo takes a move away, and only the one that's still being made can change. The rest keep
  // their order, though an outline comes in at the place where it was pressed.
  claim every method except [undo] {
    (before, after) = (old @moves(), @moves())
    if old @under_way is some(outline)
        and not outline.is_move()
        and @under_way is none
        and after.size > before.size {
      identical(after[..outline.index] + after[outline.index + 1..], before)
    } else {
      after.size >= before.size and every k in 0..before.size {
        identical(after[k], before[k])
          or (old @under_way is some(current) and current.is_move() and current.index == k)
      }
    }
  }
  // A drag keeps its place until it ends, which the next press may do for it.
  claim every method except [record, press] {
    @under_way is none or @under_way?.index == old @under_way?.index
  }
  // A new move leaves nothing to redo.
  claim every method except [undo, redo] {
    @moves().size == old @moves().size or @undone.is_empty()
  }
  // Nothing but saving makes a move count as saved.
  claim every method except [note_saved] { identical(@saved, old @saved) }

pub fn History.new(saved: [Move] = []) -> History { History { finished: saved, saved } }

// They're in the order begun, whatever their minutes.
pub fn History.moves(self) -> List<Move> {
  var all = copy @finished
  if @under_way is some(current) and current.is_move() {
    all.insert(current.index, :drag(current.drag))
  }

  all
}

pub fn History.note_saved(edit self) { @saved = @moves() }

// Returns whether the dish has anything new to follow.
pub fn History.record(edit self, take deed: Deed) -> Bool {
  match take deed {
    :add(move) => @add(move)
    :press(tool, touch) => @press(tool, touch)
    :move_to(touch) => return @move_to(touch)
    :let_go(touch) => return @let_go(touch)
    :break_off(minute) => {
      @break_off(minute)
      return false
    }
  }

  true
}

fn History.add(edit self, take move: Move) {
  claim identical(@moves(), old @moves() + [move]) and @undone.is_empty()

  @finished.push(move)
  @undone = []
}

// The new drag goes before whatever is done from now on.
fn History.press(edit self, tool: Tool, touch: Touch) {
  claim @under_way?.index == old @moves().size
  claim if tool != :outline {
    identical(@moves()[old @moves().size], :drag(Drag(tool, touch)))
  }

  @break_off(touch.minute)
  current = UnderWay { drag: Drag(tool, touch), index: @finished.size }
  if current.is_move() { @undone = [] }
  @under_way = current
}

fn History.move_to(edit self, touch: Touch) -> Bool {
  if edit @under_way is some(current) {
    current.drag.move_to(touch) and current.is_move()
  } else {
    false
  }
}

// Returns false if there's no drag, or it was an outline that's ignored.
fn History.let_go(edit self, touch: Touch) -> Bool {
  claim @under_way is none
  claim if old @under_way is some(current) and current.drag.let_go(touch) is some(made) {
    identical(@moves()[current.index], :drag(made))
  }

  current = @under_way.take() else return false
  made = current.drag.let_go(touch) else return false
  @finished.insert(current.index, :drag(made))
  @undone = []
  true
}

// An outline is thrown away, since it's only cut when it's let go.
fn History.break_off(edit self, minute: Minute) {
  claim @under_way is none and @moves().size == old @moves().size
  claim if old @under_way is some(current) and current.is_move() {
    @moves()[current.index] is :drag(made) and made.joins != :both
  }

  var current = @under_way.take() else return
  current.drag.last_until(minute)
  if current.is_move() { @finished.insert(current.index, :drag(current.drag)) }
}

pub fn History.can_undo(self) -> Bool { @under_way is none and not @finished.is_empty() }

pub fn History.can_redo(self) -> Bool { @under_way is none and not @undone.is_empty() }

// Returns the minute to show. Undo and Redo do nothing while a drag is under way.
pub fn History.undo(edit self) -> Minute? {
  claim if old @under_way is none and (old @moves()).last() is some(last) {
    result == last.began()
      and identical(@moves() + [last], old @moves())
      and identical(@undone, old @undone + [last])
  } else {
    result is none and identical(self, old self)
  }

  if not @can_undo() { return none }
  move = try @finished.pop()
  @undone.push(move)
  move.began()
}

pub fn History.redo(edit self) -> Minute? {
  claim if old @under_way is none and (old @undone).last() is some(last) {
    result == last.ended()
      and identical(@moves(), old @moves() + [last])
      and identical(@undone + [last], old @undone)
  } else {
    result is none and identical(self, old self)
  }

  if not @can_redo() { return none }
  move = try @undone.pop()
  @finished.push(move)
  move.ended()
}
