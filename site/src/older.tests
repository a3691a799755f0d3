// A saved dish grows again from its moves, so joins and tweezers have to go on doing what they did.
// The lengths here were measured before notches were followed, or ends taken back from the edge.
import shading { Vec2, vec2 }
import ./dish { Dish }
import ./helpers/dishes { length_of_wire, use_tool }

// The notch runs to the right from (0, 0). It's `near` wide after 3 units, and `far` at its mouth.
fn joined_to_notch(near: F32, far: F32, end: Vec2) -> F32 {
  half: List<Vec2> = [vec2(3, near / 2), vec2(60, far / 2), vec2(60, 50), vec2(-60, 50)]
  var dish = Dish(half + half.reversed().map(at => vec2(at.x, -at.y)) + [Vec2.zero()], 1)
  use_tool(edit dish, :wire, [vec2(end.x, 30), end])
  length_of_wire(dish)
}

test "a join that was tight, and kept to its notch, is as it was" {
  (near, far, end, length): (F32, F32, Vec2, F32) = each(
    (0.5, 10, vec2(2, 4), 37.68897),
    (1.5, 30, vec2(-3, 3), 34.570065),
    (1.3, 1.5, vec2(20, 4), 29.320171),
    (0.2, 5, vec2(40, 5), 28.339146),
  )
  expect (joined_to_notch(near, far, end) - length).abs() < 0.001
}

// The gel's edge runs along y = 0.
fn left_by_touch(from: Vec2, to: Vec2, place: Vec2) -> F32 {
  var dish = Dish([vec2(-200, 0), vec2(200, 0), vec2(200, 150), vec2(-200, 150)], 1)
  dish.apply(:line(:wire([from, to], :design)))
  use_tool(edit dish, :tweezers, [place])
  length_of_wire(dish)
}

test "a touch whose gate showed beside the edge takes just what it did" {
  (from, to, place, length): (Vec2, Vec2, Vec2, F32) = each(
    (vec2(0, 0), vec2(100, 60), vec2(0, 0), 104.56904),
    (vec2(0, 0), vec2(100, 100), vec2(8, 8), 121.47135),
    (vec2(0, 0), vec2(150, 27), vec2(42, 7.5), 129.26099),
    (vec2(-90, 5.5), vec2(90, 5.5), vec2(0, 5), 156.78906),
  )
  expect (left_by_touch(from, to, place) - length).abs() < 0.001
}
