import shading { vec2 }
import ./hand { Portion }
import ./moves { Dip }
import ./helpers/drags { drag_along, grip_of }

fn dip_at(minute: Size) -> Move {
  :dip(Dip { minute, portion: Portion { salt: :aurel, strength: 3 } })
}

fn touch_at(x: F32, y: F32, minute: Minute) -> Touch { Touch { minute, x, y } }

fn wire_to(x: F32) -> Drag {
  drag_along(grip_of(:wire), [vec2(0, 0), vec2(x, 0)]) else panic("it should be a move")
}

// This is the drag that `wire_to` makes.
fn History.lay_wire_to(edit self, x: F32) {
  @press(:wire, touch_at(0, 0, minute: 0))
  expect @move_to(touch_at(x, 0, minute: 1)) and @let_go(touch_at(x, 0, minute: 2))
}

test "a drag is one move from press to lift, even if the edge is dipped meanwhile" {
  var history = History()
  history.press(:wire, touch_at(0, 0, minute: 0))
  history.add(dip_at(1))
  expect history.moves() is [:drag(_), :dip(_)]
  expect history.move_to(touch_at(20, 0, minute: 1)) and history.let_go(touch_at(20, 0, minute: 2))
  history.lay_wire_to(30)
  expect history.moves() == [:drag(wire_to(20)), dip_at(1), :drag(wire_to(30))]
}

test "a drag doesn't go back in time if its dish does" {
  var history = History()
  history.press(:wire, touch_at(0, 0, minute: 600))
  expect history.move_to(touch_at(50, 0, minute: 12))
  history.break_off(24)
  [:drag(made)] = history.moves() else panic("it should be a move")
  expect made.cues(0).map(cue => cue.minute) == [600, 600, 600] and made.lifted == 600
}

test "an outline is no move while it's drawn, or if it's broken off" {
  var history = History()
  history.add(dip_at(0))
  _ = history.undo()
  history.press(:outline, touch_at(0, 0, minute: 0))
  for y in [F32(0), 80] {
    expect not history.move_to(touch_at(80, y, minute: 0)) and history.moves().is_empty()
  }

  history.break_off(0)
  expect history.moves().is_empty() and history.under_way is none and history.can_redo()
}

test "Undo goes by the order made and not by time, and a new move ends the chance to redo" {
  var history = History()
  history.add(dip_at(60))
  history.lay_wire_to(10)
  expect history.undo() == 0 and history.moves() == [dip_at(60)]
  expect history.undo() == 60 and history.undo() is none
  expect history.redo() == 60 and history.redo() == 2 and history.redo() is none

  _ = history.undo()
  history.add(dip_at(5))
  expect history.redo() is none and history.moves() == [dip_at(60), dip_at(5)]
}
