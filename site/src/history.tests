import shading { vec2 }
import ./hand { Portion }
import ./moves { Dip }
import ./helpers/drags { drag_along, grip_of }

fn dip_at(minute: Size) -> Move {
  :dip(Dip { minute, portion: Portion { salt: :aurel, strength: 3 } })
}

fn wire_to(x: F32) -> Drag {
  drag_along(grip_of(:wire), [vec2(0, 0), vec2(x, 0)]) else panic("it should be a move")
}

test "a drag is one move from press to lift, even if the edge is dipped meanwhile" {
  var history = History()
  history.hold(wire_to(10))
  history.add(dip_at(1))
  history.hold(wire_to(20))
  history.let_go()
  history.hold(wire_to(30))
  expect history.moves == [:drag(wire_to(20)), dip_at(1), :drag(wire_to(30))]
}

test "Undo goes by the order made and not by time, and a new move ends the chance to redo" {
  var history = History()
  history.add(dip_at(60))
  history.hold(wire_to(10))
  history.let_go()
  expect history.undo() == 0 and history.moves == [dip_at(60)]
  expect history.undo() == 60 and history.undo() is none
  expect history.redo() == 60 and history.redo() == 2 and history.redo() is none

  _ = history.undo()
  history.add(dip_at(5))
  expect history.redo() is none and history.moves == [dip_at(60), dip_at(5)]
}
