// What the tweezers do to wires. A gate has to look as open as it is.
import math { tau }
import shading { Vec2, direction, random, vec2 }
import ./cell { Cell }
import ./dish { Dish }
import ./form { Form }
import ./lattice { place_of }
import ./shapes { trace_curve }
import ./helpers/dishes {
  blank_gel, brass, can_seep, has_brass, length_of_wire, middles_of, pieces, use_tool,
}
import ./helpers/figures { circle, whole_sheet }

// Rows of places right across a wire that runs through the middle, a quarter of a unit apart.
fn brass_across(dish: Dish, along: Vec2) -> List<List<Bool>> {
  across = vec2(-along.y, along.x)
  List.filled_by(321, y => {
    List.filled_by(25, x => {
      has_brass(dish, along * (F32(y) / 4 - 40) + across * (F32(x) / 4 - 3))
    })
  })
}

test "tweezers beside a wire either open a gate that shows, or leave it as wide as it was" {
  set_time_limit(10m)
  (along, is_dragged) = (each(vec2(0, 1), direction(0.7)), each(false, true))
  left = vec2(-along.y, along.x)
  var wired = blank_gel()
  use_tool(edit wired, :wire, [along * -200 / along.y, along * 200 / along.y])
  before = brass_across(wired, along)
  for halves in 0..=24 {
    distance = F32(halves) / 2
    var dish = copy wired
    path =
      List.filled_by(if is_dragged { 5 } else { 1 }, k => left * distance + along * (F32(k) * 4))
    use_tool(edit dish, :tweezers, path)
    is_open = can_seep(dish, left * 20, left * -20)
    expect (is_open or distance > 7) and (not is_open or distance < 12)

    after = brass_across(dish, along)
    if is_open {
      expect List.filled_by(312, y => after[y..y + 9].all(row => not row.has(true))).has(true)
    } else {
      expect after == before
    }
  }
}

// The places where a gate is hardest to get right. Each has a wire at the middle of the dish.
type Spot = corner | bend | retraced | side_by_side | junction | rim | bank | tangle

fn between(low: F32, high: F32, seed: Int) -> F32 { low + (high - low) * random(seed) }

// A line through these points, drawn in short moves by a shaky hand.
fn by_hand(points: [Vec2], seed: Int) -> List<Vec2> {
  var path: List<Vec2> = [points[0]]
  for k in 1..points.size {
    path.extend(
      trace_curve(12, t => {
        points[k - 1].mix(points[k], t) + direction(random(seed + k) * 99 * t) * (t * (1 - t) * 2)
      })[1..]
    )
  }

  path
}

// The dish's rim is only near the middle for a spot that's at the rim.
fn dish_with(spot: Spot, seed: Int) -> Dish {
  heading = direction(random(seed) * tau)
  edge: F32 = if spot == :rim { 0 } else { 40 }
  outline = [vec2(-40, -40), vec2(edge, -40), vec2(edge, 40), vec2(-40, 40)]
  var dish = Dish(outline.map(corner => corner.rotate(heading)), 1)
  slant = direction(between(-1, 1, seed + 1)) * 70
  (up, down) = (vec2(0, -70), vec2(0, 70))
  gap = vec2(between(0, 7, seed + 2), 0)
  if spot == :bank {
    dish.apply(:line(:cut([up, down].map(end => end.rotate(heading)))))
  }

  wires: List<List<Vec2>> = match spot {
    :corner => [[vec2(70, 0), Vec2.zero(), direction(between(0.1, 2, seed + 1)) * 70]]
    :bend => [trace_curve(24, t => (direction(t * tau) - vec2(1, 0)) * between(6, 18, seed + 1))]
    :retraced => [by_hand([up, down, up + gap], seed)]
    :side_by_side => [[up, down], [up + gap, down + gap]]
    :junction => [[up, down], [-slant, slant * between(0, 0.05, seed + 2)]]
    :rim | :bank => [[-slant, slant]]
    :tangle => List.filled_by(3, k => {
      by_hand([direction(random(seed + 3 + k) * tau) * 70, gap * F32(k - 1), up], seed + k)
    })
  }

  for path in wires {
    dish.apply(:line(:wire(path.map(place => place.rotate(heading)), :design)))
  }

  dish
}

// Whether a place is at least this far from any brass. Lit, the gel's edge is bound in brass too.
fn shows_gel(dish: Dish, place: Vec2, margin: F32) -> Bool {
  ground = dish.form.at(place)
  ground.to_wire > brass + margin and ground.depth > 2.4 + margin
}

// Gel that was parted may only be joined by way of gel that shows.
fn has_hidden_leak(before: Dish, after: Dish) -> Bool {
  (was, now) = (before.cells.items(), after.cells.items())
  as_it_looks = List.filled_by(now.size, k => Cell {
    is_open: now[k].is_open and (was[k].is_open or shows_gel(after, place_of(k), 0)),
  })

  counts = [now, as_it_looks].map(cells => {
    pieces(cells, lattice.row, cell => cell.is_open)
      .count(piece => piece.any(k => was[k].is_open and shows_gel(before, place_of(k), 0.5)))
  })

  counts[0] != counts[1]
}

// Brass that's left has to be part of a wire that's as wide as ever. A place on a wire's middle may
// seem up to 0.6 from it, since the distances are blended.
fn has_thin_brass(dish: Dish) -> Bool {
  for y in -30..30 {
    for x in -30..30 {
      place = vec2(F32(x), F32(y)) + 0.5
      if not has_brass(dish, place) { continue }
      around = trace_curve(32, t => place + direction(t * tau) * dish.form.at(place).to_wire)
      if around.all(middle => dish.form.at(middle).to_wire > 0.75) { return true }
    }
  }

  false
}

test "however wires lie and tweezers are used, no wire is thinned, and no leak is hidden" {
  set_time_limit(20m)
  (spot, seed) = (Spot.all[each(0..8)], each(0..6) * 1000)
  wired = dish_with(spot, seed)
  for attempt in 1..=4 {
    var dish = copy wired
    for touch in 0..3 {
      draw = seed + attempt * 100 + touch * 10
      place = direction(random(draw) * tau) * between(4, 13, draw + 1)
      before = copy dish
      stride = direction(random(draw + 2) * tau) * F32(touch % 2 * 4)
      dish.apply(:line(:tweezers([place, place + stride])))
      expect not has_hidden_leak(before, dish) and not has_thin_brass(dish)
    }
  }
}

test "a touch 7 units from a corner, or from where a wire meets an edge, opens a gate that shows" {
  set_time_limit(10m)
  (wire, inside): (List<Vec2>, Vec2) = each(
    ([vec2(-60, -60), vec2(0, 0), vec2(-60, 60)], vec2(-30, 0)),
    ([vec2(-60, -30), vec2(0, 0), vec2(-60, 30)], vec2(-30, 0)),
    ([vec2(0, -60), vec2(0, 60), vec2(1.5, -60)], vec2(-30, 0)),
    ([vec2(-60, 0), vec2(60, 0)], vec2(-30, -20)),
  )
  edge: F32 = if wire.size == 2 { 0 } else { 40 }
  var wired = Dish([vec2(-40, -40), vec2(edge, -40), vec2(edge, 40), vec2(-40, 40)], 1)
  wired.apply(:line(:wire(wire, :design)))
  outside = if edge == 0 { vec2(-30, 20) } else { vec2(30, 0) }
  expect not can_seep(wired, inside, outside)
  for place in trace_curve(12, t => direction(t * tau) * 7) {
    var dish = copy wired
    use_tool(edit dish, :tweezers, [place])
    expect can_seep(dish, inside, outside) and not has_hidden_leak(wired, dish)
  }
}

test "two wires that touch look like one, so a touch near either takes both, or neither" {
  set_time_limit(10m)
  apart: F32 = each(0, 1, 2, 3)
  var wired = blank_gel()
  for x in [0, apart] { use_tool(edit wired, :wire, [vec2(x, -200), vec2(x, 200)]) }

  for distance in [F32(0), 7, 7.3, 8] {
    var dish = copy wired
    use_tool(edit dish, :tweezers, [vec2(-distance, 0)])
    if can_seep(dish, vec2(-20, 0), vec2(20, 0)) {
      expect not has_hidden_leak(wired, dish)
    } else {
      expect distance > 7 and brass_across(dish, vec2(0, 1)) == brass_across(wired, vec2(0, 1))
    }
  }
}

// Whether a way leads from one place to the other through gel that's well clear of all brass.
fn is_plainly_open(dish: Dish, from: Vec2, to: Vec2) -> Bool {
  as_it_looks =
    List.filled_by(lattice.cell_count, k => Cell { is_open: shows_gel(dish, place_of(k), 0.4) })
  pieces(as_it_looks, lattice.row, cell => cell.is_open)
    .any(piece => piece.has(lattice.cell_at(from)) and piece.has(lattice.cell_at(to)))
}

test "a touch opens a gate that shows, where a wire meets the rim at 20 degrees" {
  var dish = blank_gel()
  use_tool(edit dish, :wire, [vec2(-260, 90), vec2(0, 185)])
  use_tool(edit dish, :tweezers, [vec2(-1, 184)])
  expect is_plainly_open(dish, vec2(-100, 170), Vec2.zero())
  expect has_brass(dish, vec2(-30, 174))
}

test "a wire that runs beside the rim is opened, and rubbing it out leaves no studs" {
  set_time_limit(10m)
  var dish = blank_gel()
  use_tool(edit dish, :wire, [vec2(-200, 180), vec2(200, 180)])
  var touched = copy dish
  use_tool(edit touched, :tweezers, [vec2(0, 180)])
  for side in [F32(-1), 1] {
    expect can_seep(touched, vec2(side * 60, 183), Vec2.zero())
    expect has_brass(touched, vec2(side * 15, 180))
  }

  use_tool(edit dish, :tweezers, trace_curve(20, t => vec2(t * 80 - 40, 173)))
  use_tool(edit dish, :outline, whole_sheet)
  for x in -40..=40 {
    for y in 170..196 { expect not has_brass(dish, vec2(F32(x), F32(y))) }
  }
}

type Edge = rim | bank | sheets_side

// The gel lies to the left of the place that's returned, and its edge runs straight up from there.
fn gel_with(edge: Edge) -> (Dish, Vec2) {
  var dish = Dish(
    if edge == :rim { whole_sheet.map(corner => corner - vec2(860, 0)) } else { whole_sheet },
    1,
  )
  if edge == :bank { dish.apply(:line(:cut([vec2(50, -200), vec2(50, 200)]))) }
  (
    dish,
    vec2(
      match edge {
        :rim => 40
        :bank => 46.5
        :sheets_side => 256
      },
      0,
    ),
  )
}

// Half of the wires are in short pieces, as a hand lays them, and half run on past the edge.
test "a straight wire that meets an edge at 10 degrees or more always opens, and loses 40 more at most" {
  set_time_limit(30m)
  (edge, degrees): (Int, F32) = (each(0..3), each(10, 15, 20, 30, 45))
  (bare, foot) = gel_with(Edge.all[edge])
  along = direction((degrees + 90) * tau / 360)
  for draw in 0..8 {
    seed = edge * 10_000 + degrees.to_int_clamped(0, 90) * 100 + draw * 10
    (from, to) = (foot + along * 450, foot - along * F32(draw / 2 % 2 * 90))
    var wired = copy bare
    wired.apply(
      :line(:wire(trace_curve(if draw % 2 == 0 { 1 } else { 130 }, t => from.mix(to, t)), :design))
    )

    // The first touch only just grips the wire. The last few are farther along it.
    middle = foot + along * (if draw < 5 { 0 } else { between(0, 50, seed) })
    place = middle + (if draw == 0 { -along } else { direction(random(seed + 1) * tau) }) * 7
    var dish = copy wired
    dish.apply(:line(:tweezers([place])))
    expect is_plainly_open(dish, foot + vec2(-8, 150), foot + vec2(-30, -30))

    // In open gel, a touch takes 10 units each way at most.
    expect length_of_wire(wired) - length_of_wire(dish) < 20.2 + 40
  }
}

test "where 40 more wouldn't do, a wire loses just what it would in open gel" {
  set_time_limit(10m)
  (bare, foot) = gel_with(Edge.all[each(0..3)])
  (depth, degrees): (F32, F32) = each((0.5, 0), (2, 0), (3.5, 0), (4.9, 0), (1, 2), (1, 4))
  (middle, along) = (foot - vec2(depth, 0), direction((degrees + 90) * tau / 360))
  left = [bare.form, Form()].map(start => {
    var form = copy start
    form.draw(:wire(trace_curve(40, t => middle + along * (t * 300 - 150)), :design))
    form.draw(:tweezers([middle - vec2(3, 0)]))
    middles_of(form)
  })

  expect left[0] == left[1]
}

// In open gel, a touch at the wire's foot would take 10 units. An end is clear once it's 6 units
// in.
test "an end that needs up to 38 units more is taken back, and one that needs over 40 isn't" {
  set_time_limit(10m)
  (needed, taken): (F32, F32) = each((30, 30), (37.8, 37.8), (40.2, 0))
  var (dish, foot) = gel_with(Edge.all[each(0..3)])
  slope = 6 / (10 + needed)
  top = foot + vec2(-slope, (1 - slope * slope).sqrt()) * 150
  dish.apply(:line(:wire(trace_curve(each(1, 50), t => foot.mix(top, t)), :design)))
  use_tool(edit dish, :tweezers, [foot])
  expect taken - 0.1 < 140 - length_of_wire(dish) < taken + 1.1
}

test "however wires lie along an edge, tweezers lay no brass but a pinch between two of them" {
  set_time_limit(20m)
  seed = each(0..24) * 1000
  var (dish, foot) = gel_with(Edge.all[seed / 1000 % 3])
  for k in 0..=seed / 3000 % 4 {
    points = List.filled_by(3, n => {
      foot + vec2(between(-12, 5, seed + k * 10 + n), F32(n - 1) * between(20, 60, seed + 50 + k))
    })

    dish.apply(:line(:wire(by_hand(points, seed + k), :design)))
  }

  for touch in 0..6 {
    before = middles_of(dish.form)
    place = foot + vec2(between(-12, 5, seed + 100 + touch), between(-40, 40, seed + 200 + touch))
    dish.apply(:line(:tweezers([place])))
    for piece in middles_of(dish.form) {
      expect [piece.from, piece.to].all(end => distance_to_strokes(before, end) < 0.01)
      is_new = distance_to_strokes(before, piece.at(0.5)) > 0.01
      expect not is_new or (piece.from.x < foot.x) == (piece.to.x < foot.x)
    }
  }
}

test "a wire is taken back from the edge without opening another that crosses it, or lies near" {
  set_time_limit(10m)
  var (dish, foot) = gel_with(:bank)
  dish.apply(:line(:wire([foot, foot + direction(100 * tau / 360) * 450], :design)))
  other = each([vec2(-300, 22), vec2(50, 22)], [vec2(-300, 15), vec2(39, 15)])
  dish.apply(:line(:wire(other, :design)))
  use_tool(edit dish, :tweezers, [foot])
  expect middles_of(dish.form).has(Stroke { from: other[0], to: other[1] })
}

test "a wire that cuts across a round dish's edge opens, though it's never far from that" {
  set_time_limit(10m)
  (radius, degrees): (F32, F32) = each((50, 25), (100, 16), (100, 19), (185, 12), (185, 14))
  foot = direction((90 - degrees) * tau / 360) * radius
  var wired = Dish(circle(radius, sides: 160), 1)
  wired.apply(:line(:wire(trace_curve(100, t => vec2(t * 500 - 250, foot.y)), :design)))
  behind = vec2(0, radius - 1.2)
  expect not can_seep(wired, behind, Vec2.zero())
  for place in trace_curve(4, t => foot + direction(t * tau) * 7)[1..] {
    var dish = copy wired
    use_tool(edit dish, :tweezers, [place])
    expect can_seep(dish, behind, Vec2.zero())
  }
}
