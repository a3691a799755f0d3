import math { tau }
import shading { direction, random, vec2 }
import ./barriers { can_seep, somewhere, whole_sheet }
import ./cell { Cell }
import ./dish { Dish }
import ./lattice

const label = Label { move: 0, touch: 0 }

test "a tie goes to the left, or else up, whatever the order and the rounding" {
  (winner, loser) = each(
    (vec2(-4.00001, 0), vec2(4, 0)),
    (vec2(-3, 4), vec2(3, -4)),
    (vec2(0.00001, -6.00001), vec2(0, 6)),
  )
  expect nearest([winner, loser], Vec2.zero()) == winner
  expect nearest([loser, winner], Vec2.zero()) == winner
}

expect nearest([vec2(-4, 0), vec2(3.9, 0)], Vec2.zero()) == vec2(3.9, 0)
expect nearest([vec2(0, 6.01)], Vec2.zero()) is none

type Barrier = wire | wires_tip | rim | bank | sheets_side

// The barrier runs through `spot`, and the wire comes to it from the side that `heading` points to.
test "no salt gets between a joined end and what it's joined to, at any slant" {
  set_time_limit(10m)
  (barrier, seed) = (Barrier.all[each(0..5)], each(0..16) * 10)
  is_side = barrier == :sheets_side
  heading = direction((if is_side { F32(seed / 10) / 4 } else { random(seed) }) * tau)
  spot = if is_side { heading * vec2(-256, -196) } else { somewhere(seed + 1) / 4 }
  (along, slant) = (vec2(-heading.y, heading.x), direction(random(seed + 2) * 2 - 1))
  half_sheet = [along * 700, along * -700, heading * 900].map(corner => spot + corner)
  var dish = Dish(if barrier == :rim { half_sheet } else { whole_sheet }, 1)
  match barrier {
    :wire => dish.apply(:line(:wire, half_sheet[..2]))
    :wires_tip => dish.apply(:line(:wire, [spot - heading * 700, spot]))
    :bank => dish.apply(:line(:cut, half_sheet[..2].map(end => end - heading * 3.5)))
    :rim | :sheets_side => {}
  }

  end = spot + heading * (3.5 + random(seed + 3) * 2.5)
  (left, right) = (end + along * 20, end - along * 20)
  dish.apply(:lay([end + heading.rotate(slant) * 700, end], label))
  expect can_seep(dish, left, right)
  dish.apply(:join(end, label))
  expect not can_seep(dish, left, right)
  dish.apply(:line(:lift_wire, [end]))
  expect can_seep(dish, left, right)
}

test "a join through a band only closes cells, and each keeps all that it holds" {
  var dish = Dish(whole_sheet, 1)
  dish.apply(:drop(:cerule, Vec2.zero(), 100))
  dish.step()
  dish.apply(:line(:wire, [vec2(5, -50), vec2(5, 50)]))
  before: List<Cell> = dish.cells.items()
  dish.apply(:join(Vec2.zero(), label))
  for k, cell in dish.cells.items() { expect cell == Cell { ..before[k], is_open: cell.is_open } }

  under = lattice.cell_at(vec2(2, 0))
  expect before[under].is_open and before[under].solid(:tidespar) > 0
  expect not dish.cells.items()[under].is_open
}
