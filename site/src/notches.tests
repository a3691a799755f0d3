// Joins at thin notches and cracks in the gel's edge.
import math { tau }
import shading { Vec2, direction, round, vec2 }
import ./barriers { blank_gel, can_seep, drag }
import ./lattice
import ./shapes { trace_curve }

// A freehand circle that runs past its start and misses it, which leaves a notch near (100, 5).
pub fn overshot_circle(degrees: Size, last_radius: F32) -> List<Vec2> {
  trace_curve(degrees / 5, t => {
    (direction(t * F32(degrees) * tau / 360) * shading.mix(100, last_radius, t)).map(round)
  })
}

test "no dye gets past a join at the thin notch that an overshot outline leaves" {
  set_time_limit(10m)
  var dish = blank_gel()
  drag(edit dish, :outline, overshot_circle(390, 116))
  drag(edit dish, :wire, [vec2(-200, 0), vec2(0, 0), vec2(96, 6)])
  expect not can_seep(dish, vec2(-20, 30), vec2(-20, -30))
  expect can_seep(dish, vec2(106, 20), vec2(-20, -30))

  // No salt can ever leave the piece of gel that it's dropped on.
  drag(edit dish, :dropper, [vec2(84, -10)])
  for k, cell in dish.cells.items() {
    place = lattice.place_of(k)
    if place.x < 99 and place.y > 6 { expect cell.held(:rubine) == 0 }
  }

  expect not can_seep(dish, vec2(84, -10), vec2(96, 12))
}
