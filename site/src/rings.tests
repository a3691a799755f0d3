// What grows in a real dish, from a drop that the dropper places in its middle.
import math { tau }
import shading { Vec2, direction, vec2 }
import ./dish { Dish, step_middle }
import ./hand { Grip, Portion, Strength }
import ./lattice
import ./salts { Salt }
import ./helpers/dishes { has_solid, line_of, pieces, round_dish }
import ./helpers/drags { marks_along }

// The dropper's weakest, usual and strongest notches.
const weak = 1
const usual = 3
const strong = 5

const east = vec2(1, 0)
const west = vec2(-1, 0)

fn drip(edit dish: Dish, salt: Salt, place: Vec2, strength: Strength) {
  dish.apply(marks_along(Grip { tool: :dropper, portion: Portion { salt, strength } }, [place])[0])
}

fn grown(salt: Salt, strength: Strength, steps: Int = 1500) -> Dish {
  var dish = round_dish(60)
  drip(edit dish, salt, Vec2.zero(), strength)
  step_middle(edit dish, steps)
  dish
}

// Going out from the middle, how far it is to each place where solid gives way to clear gel.
fn rims(dish: Dish, heading: Vec2) -> List<F32> {
  var found = List<F32>(), was_solid = false
  for quarter in 0..240 {
    distance = F32(quarter) / 4
    is_solid = has_solid(dish.cells.items()[lattice.cell_at(heading * distance)])

    // A rim is as ragged as the cells are, so a line may leave the same one twice.
    if was_solid and not is_solid and distance > (found.last() else 0) + 2 { found.push(distance) }
    was_solid = is_solid
  }

  found
}

fn rims_all_round(dish: Dish) -> List<List<F32>> {
  List.filled_by(24, k => rims(dish, direction(F32(k) * tau / 24)))
}

// How near to the middle, and how far from it, one unbroken band goes. It's the last to the west.
fn span_of_last_band(dish: Dish) -> (F32, F32) {
  rim = rims(dish, west).last() else panic("there's no band")
  inside = lattice.cell_at(west * (rim - 2))
  band = pieces(dish.cells.items(), lattice.row, has_solid).first_where(piece => piece.has(inside))
    else panic("the band is too thin")
  var nearest: F32 = 60, farthest: F32 = 0
  for k in band {
    nearest = min(nearest, lattice.place_of(k).length())
    farthest = max(farthest, lattice.place_of(k).length())
  }

  (nearest, farthest)
}

test "a drop of any dye leaves rings with clear gel between them, which get farther apart" {
  set_time_limit(10m)
  dye = each(Salt.rubine, :aurel, :cerule, :viridine)
  var first_spacings: F32 = 0, last_spacings: F32 = 0
  for found in rims_all_round(grown(dye, usual)) {
    expect found.size >= 6
    for k in 1..found.size { expect found[k] - found[k - 1] < 10 }
    first_spacings += found[1] - found[0]
    last_spacings += found[found.size - 1] - found[found.size - 2]
  }

  expect last_spacings > 1.25 * first_spacings
}

test "left alone, rings are round and whole and never touch, and a stronger drop packs in more" {
  set_time_limit(10m)
  (strength, expected): (Strength, List<F32>) = each(
    (weak, [11, 16, 22.5, 29.5, 39]),
    (usual, [11, 16, 21.5, 28, 34.5, 42]),
    (strong, [11, 15.5, 21, 27, 33.5, 40.5, 47.5]),
  )
  dish = grown(:rubine, strength)
  expect pieces(dish.cells.items(), lattice.row, has_solid).size == expected.size
  for found in rims_all_round(dish) {
    expect found.size == expected.size
    for k, rim in found { expect (rim - expected[k]).abs() <= 1 }
  }

  (nearest, farthest) = span_of_last_band(dish)
  expect farthest - nearest < 10
}

test "a wire or a cut holds the rings back, and they bend round its ends" {
  set_time_limit(10m)
  var dish = grown(:rubine, usual, steps: 0)
  dish.apply(:line(line_of(each(:wire, :knife), [vec2(20, -14), vec2(20, 14)])))
  step_middle(edit dish, 1500)

  // Without it, they would have reached 42 on each side.
  expect rims(dish, east).all(rim => rim < 30) and rims(dish, west).any(rim => rim > 40)
  (nearest, farthest) = span_of_last_band(dish)
  expect nearest < 28 and farthest > 40
}

test "a fresh drop draws the later rings out round itself, and leaves the earlier ones be" {
  set_time_limit(10m)
  var dish = grown(:rubine, usual, steps: 300)
  earlier = rims_all_round(dish)
  drip(edit dish, :rubine, east * 42, usual)
  step_middle(edit dish, 1200)
  for k, found in rims_all_round(dish) { expect found[..2] == earlier[k][..2] }

  // The last ring is oval, and runs right out to the dish's edge beside the second drop.
  expect rims(dish, west).all(rim => rim < 50) and span_of_last_band(dish).1 > 58
}

test "a drop of limpid dents and darkens the rings" {
  set_time_limit(10m)
  var dish = grown(:rubine, usual, steps: 300)
  drip(edit dish, :limpid, east * 42, usual)
  step_middle(edit dish, 1200)
  expect rims(dish, west).any(far => rims(dish, east).all(near => near < far - 5))

  cells = dish.cells.items()
  (near, far) = (cells[lattice.cell_at(east * 26)], cells[lattice.cell_at(west * 26)])
  expect near.solid(:emberstone) > 5 * far.solid(:emberstone) > 0
}
