// Joins at thin notches and cracks in the gel's edge.
import math { tau }
import shading { Vec2, random, sin, smoothstep, vec2 }
import ./dish { Dish }
import ./lattice
import ./shapes { trace_curve }
import ./helpers/dishes { blank_gel, can_seep, middles_of, pieces, use_tool }
import ./helpers/figures { overshot_circle, placed }

test "no dye gets past a join at the thin notch that an overshot outline leaves" {
  set_time_limit(10m)
  var dish = blank_gel()
  use_tool(edit dish, :outline, overshot_circle(390, 116))
  use_tool(edit dish, :wire, [vec2(-200, 0), vec2(0, 0), vec2(96, 6)])
  expect not can_seep(dish, vec2(-20, 30), vec2(-20, -30))
  expect can_seep(dish, vec2(106, 20), vec2(-20, -30))

  // The notch is 2 units wide by here, and needs no brass.
  expect middles_of(dish.form).all(piece => piece.to.y < 22)

  // No salt can ever leave the piece of gel that it's dropped on.
  use_tool(edit dish, :dropper, [vec2(84, -10)])
  for k, cell in dish.cells.items() {
    place = lattice.place_of(k)
    if place.x < 99 and place.y > 6 { expect cell.held(:rubine) == 0 }
  }

  expect not can_seep(dish, vec2(84, -10), vec2(96, 12))
}

// How a notch's width goes from its tip to its mouth. A keyhole leads in to a wide hole.
type Profile = taper | hairline | waists | keyhole

fn width_at(profile: Profile, t: F32, seed: Int) -> F32 {
  thin = 0.05 + random(seed + 2) * 0.9
  match profile {
    :taper => t * (1.5 + random(seed + 2) * 3)
    :hairline => thin
    :waists => thin + 4 * sin(t * tau).powi(4)
    :keyhole => thin + 30 * smoothstep(0.25, 0.15, t)
  }
}

// The middle of a winding crack that runs to the right from (0, 0), for 60 to 130 units.
fn along_crack(t: F32, seed: Int) -> Vec2 {
  vec2(t * (60 + random(seed + 3) * 70), sin(t * 9) * random(seed + 4) * 6)
}

// Both sides of that crack, from its right end and back.
fn sides_of_crack(seed: Int, width: fn(F32) -> F32) -> List<Vec2> {
  below = trace_curve(40, t => along_crack(1 - t, seed) + vec2(0, width(1 - t) / 2))
  below + trace_curve(40, t => along_crack(t, seed) - vec2(0, width(t) / 2))
}

// The crack opens on the gel's right edge.
fn notched_gel(profile: Profile, seed: Int) -> List<Vec2> {
  right = along_crack(1, seed).x
  corners: List<Vec2> = [vec2(right, -50), vec2(-40, -50), vec2(-40, 50), vec2(right, 50)]
  corners + sides_of_crack(seed, t => width_at(profile, t, seed))
}

// It comes from the left edge, and down to this end.
fn wire_to(end: Vec2) -> List<Vec2> { [vec2(-200, 30), vec2(end.x, 30), end] }

test "a join to a notch is tight however thin, long or winding that is, and wherever it's met" {
  set_time_limit(20m)
  (profile, seed) = (Profile.all[each(0..4)], each(0..12) * 10)
  var dish = Dish(placed(notched_gel(profile, seed), seed), 1)
  t = shading.mix(if profile == :keyhole { 0.3 } else { 0 }, 0.85, random(seed + 5))
  end = along_crack(t, seed) + vec2(0, width_at(profile, t, seed) / 2 + 3.5)
  use_tool(edit dish, :wire, placed(wire_to(end), seed))
  sides = placed([vec2(-20, 40), vec2(-20, 0)], seed)
  expect not can_seep(dish, sides[0], sides[1])
}

// The outline goes in to the crack and out again along one line, which leaves no edge.
fn cracked_gel(seed: Int, width: fn(F32) -> F32) -> List<Vec2> {
  crack = placed(sides_of_crack(seed, width), seed)
  corners = placed([vec2(160, -50), vec2(-40, -50), vec2(-40, 50), vec2(160, 50)], seed)
  corners + crack + [crack[0], corners[3]]
}

fn last_brass(dish: Dish) -> Vec2 {
  middles_of(dish.form).last()?.to else panic("it has no wire")
}

test "nothing joins a crack that's nowhere wide enough to stop salt, so the next nearest counts" {
  set_time_limit(10m)
  seed = each(0..12) * 10
  var dish = Dish(cracked_gel(seed, t => sin(t * tau / 2) * (0.1 + random(seed + 2))), 1)
  end = along_crack(random(seed + 5), seed) + vec2(0, 3)
  path = placed(wire_to(end), seed)
  var alone = copy dish
  use_tool(edit alone, :wire, path)
  expect last_brass(alone) == path[2]

  other = placed([end + vec2(5, -20), end + vec2(5, 20)], seed)
  dish.apply(:line(:wire(other, :design)))
  use_tool(edit dish, :wire, path)
  expect (last_brass(dish) - other[0].mix(other[1], 0.5)).length() < 0.01
}

test "two wires that join the ends of a crack with wide parts make one wall with it" {
  set_time_limit(10m)
  seed = each(0..12) * 10
  var dish = Dish(cracked_gel(seed, t => width_at(:waists, t, seed)), 1)
  use_tool(edit dish, :wire, placed(wire_to(vec2(0, 4)), seed))
  use_tool(edit dish, :wire, placed([vec2(200, 0), along_crack(1, seed) + vec2(4, 0)], seed))
  sides = placed([vec2(-20, 40), vec2(-20, 0)], seed)
  expect not can_seep(dish, sides[0], sides[1])
}

test "a join at a notch doesn't run across the tongue of gel beside it" {
  set_time_limit(10m)
  var dish = blank_gel()
  use_tool(edit dish, :outline, overshot_circle(380, 110))
  use_tool(edit dish, :wire, [vec2(-200, 0), vec2(0, 0), vec2(96, 4)])
  expect dish.form.at(vec2(105, 4)).is_open()
  expect not can_seep(dish, vec2(-20, 30), vec2(-20, -30))
  expect can_seep(dish, vec2(104, 14), vec2(-20, -30))
}

// A tongue of gel lies between the crack and the edge above it.
test "once a join has reached its notch, it only follows that, whatever other edge is near" {
  set_time_limit(20m)
  (profile, seed) = (Profile.all[each(0..3)], each(0..12) * 10)
  tongue = 5 + random(seed + 6) * 7
  above = trace_curve(40, t => along_crack(1 - t, seed) - vec2(0, tongue))
  corners: List<Vec2> = [vec2(-40, -tongue), vec2(-40, 50), vec2(above[0].x, 50)]
  crack = sides_of_crack(seed, t => width_at(profile, t, seed))
  var dish = Dish(placed(above + corners + crack, seed), 1)
  t = random(seed + 5) * 0.85
  path = placed(wire_to(along_crack(t, seed) + vec2(0, width_at(profile, t, seed) / 2 + 3.5)), seed)
  use_tool(edit dish, :wire, path)

  // The join's first piece is the last one that leads from the wire's end.
  pieces = middles_of(dish.form)
  first = pieces.find_last_where(piece => piece.from == path[2]) else panic("it should be joined")
  for piece in pieces[first + 1..] {
    for place in trace_curve(10, along => piece.at(along)) {
      expect shapes.distance_to_path(placed(crack, seed), place) < 2
    }
  }

  sides = placed([vec2(-20, 40), vec2(-20, 10)], seed)
  expect not can_seep(dish, sides[0], sides[1])
}
