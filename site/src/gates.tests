// What the tweezers do to wires. A gate has to look as open as it is.
import shading { Vec2, direction, vec2 }
import ./barriers { blank_gel, can_seep, drag }
import ./dish { Dish }

// The picture has brass this far to each side of a wire's middle.
const brass: F32 = 1.6

fn has_brass(dish: Dish, place: Vec2) -> Bool { dish.form.at(place).to_wire < brass }

// Rows of places right across a wire that runs through the middle, a quarter of a unit apart.
fn brass_across(dish: Dish, along: Vec2) -> List<List<Bool>> {
  across = vec2(-along.y, along.x)
  List.filled_by(321, y => {
    List.filled_by(25, x => {
      has_brass(dish, along * (F32(y) / 4 - 40) + across * (F32(x) / 4 - 3))
    })
  })
}

test "tweezers beside a wire either open a gate that shows, or leave it as wide as it was" {
  set_time_limit(10m)
  (along, is_dragged) = (each(vec2(0, 1), direction(0.7)), each(false, true))
  left = vec2(-along.y, along.x)
  var wired = blank_gel()
  drag(edit wired, :wire, [along * -200 / along.y, along * 200 / along.y])
  before = brass_across(wired, along)
  for halves in 0..=24 {
    distance = F32(halves) / 2
    var dish = copy wired
    path =
      List.filled_by(if is_dragged { 5 } else { 1 }, k => left * distance + along * (F32(k) * 4))
    drag(edit dish, :tweezers, path)
    is_open = can_seep(dish, left * 20, left * -20)
    expect (is_open or distance > 7) and (not is_open or distance < 12)

    after = brass_across(dish, along)
    if is_open {
      expect List.filled_by(312, y => after[y..y + 9].all(row => not row.has(true))).has(true)
    } else {
      expect after == before
    }
  }
}
