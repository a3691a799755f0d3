import shading { vec2 }
import ./hand { Portion, drag_along, grip_of }
import ./moves { Dip }

fn dip_at(minute: Size) -> Move {
  :dip(Dip { minute, portion: Portion { salt: :aurel, strength: 3 } })
}

fn wire_to(x: F32) -> Drag {
  drag_along(grip_of(:wire), [vec2(0, 0), vec2(x, 0)]) else panic("it should be a move")
}

test "a drag is one move from press to lift, even if the edge is dipped meanwhile" {
  var history = History()
  history.hold(wire_to(10))
  history.add(dip_at(1))
  history.hold(wire_to(20))
  history.let_go()
  history.hold(wire_to(30))
  expect history.moves == [:drag(wire_to(20)), dip_at(1), :drag(wire_to(30))]
}
