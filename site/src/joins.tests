import math { tau }
import shading { direction, random, vec2 }
import ./cell { Cell }
import ./dish { Dish }
import ./hand { Tool }
import ./lattice
import ./patterns { Pattern }
import ./shapes { Stroke, distance_to_strokes, strokes_of }
import ./wires { Label }
import ./helpers/dishes { blank_gel, can_seep, has_brass, middles_of, next_move, use_tool }
import ./helpers/drags { grip_of, marks_along }
import ./helpers/figures { depth_in, placed, somewhere, whole_sheet }

const label = Label { move: 0, touch: 0 }

test "a tie goes to the left, or else up, whatever the order and the rounding" {
  (winner, loser) = each(
    (vec2(-4.00001, 0), vec2(4, 0)),
    (vec2(-3, 4), vec2(3, -4)),
    (vec2(0.00001, -6.00001), vec2(0, 6)),
  )
  expect nearest([winner, loser], Vec2.zero()) == winner
  expect nearest([loser, winner], Vec2.zero()) == winner
}

expect nearest([vec2(-4, 0), vec2(3.9, 0)], Vec2.zero()) == vec2(3.9, 0)
expect nearest([vec2(0, 6.01)], Vec2.zero()) is none

type Barrier = wire | wires_tip | rim | bank | sheets_side

// The barrier runs through `spot`, and the wire comes to it from the side that `heading` points to.
test "no salt gets between a joined end and what it's joined to, at any slant" {
  set_time_limit(10m)
  (barrier, seed) = (Barrier.all[each(0..5)], each(0..16) * 10)
  is_side = barrier == :sheets_side
  heading = direction((if is_side { F32(seed / 10) / 4 } else { random(seed) }) * tau)
  spot = if is_side { heading * vec2(-256, -196) } else { somewhere(seed + 1) / 4 }
  (along, slant) = (vec2(-heading.y, heading.x), direction(random(seed + 2) * 2 - 1))
  half_sheet = [along * 700, along * -700, heading * 900].map(corner => spot + corner)
  var dish = Dish(if barrier == :rim { half_sheet } else { whole_sheet }, 1)
  match barrier {
    :wire => dish.apply(:line(:wire(half_sheet[..2], :design)))
    :wires_tip => dish.apply(:line(:wire([spot - heading * 700, spot], :design)))
    :bank => dish.apply(:line(:cut(half_sheet[..2].map(end => end - heading * 3.5))))
    :rim | :sheets_side => {}
  }

  end = spot + heading * (3.5 + random(seed + 3) * 2.5)
  (left, right) = (end + along * 20, end - along * 20)
  dish.apply(:line(:wire([end + heading.rotate(slant) * 700, end], :person(label))))
  expect can_seep(dish, left, right)
  dish.apply(:join(end, label))
  expect not can_seep(dish, left, right)
  dish.apply(:line(:tweezers([end])))
  expect can_seep(dish, left, right)
}

test "a join through a band only closes cells, and each keeps all that it holds" {
  var dish = Dish(whole_sheet, 1)
  dish.apply(:drop(:cerule, Vec2.zero(), 100))
  dish.step()
  dish.apply(:line(:wire([vec2(5, -50), vec2(5, 50)], :design)))
  before: List<Cell> = dish.cells.items()
  dish.apply(:join(Vec2.zero(), label))
  for k, cell in dish.cells.items() { expect cell == Cell { ..before[k], is_open: cell.is_open } }

  under = lattice.cell_at(vec2(2, 0))
  expect before[under].is_open and before[under].solid(:tidespar) > 0
  expect not dish.cells.items()[under].is_open
}

// The slow way: walks back along a wire, in small steps, to where it last came within 12 of its
// end.
fn before_last_approach(path: [Vec2]) -> List<Vec2> {
  end = path[path.size - 1]
  for k in reverse 1..path.size {
    for step in 0..=200 {
      place = path[k].mix(path[k - 1], F32(step) / 200)
      if (place - end).length() > 12 { return path[..k] + [place] }
    }
  }

  []
}

// Checks what was added for one end, by distances alone, and returns where it runs to.
fn checked_join(added: [Stroke], end: Vec2, wires: [Stroke], depth: fn(Vec2) -> F32) -> Vec2 {
  gap = min(depth(end), distance_to_strokes(wires, end))
  if depth(end) <= 0 or gap > 6 {
    expect added.is_empty()
    return end
  }

  [dot, piece] = added else panic("there should be one join")
  expect dot == Stroke { from: end, to: end } and piece.from == end
  expect ((piece.to - end).length() - gap).abs() < 0.01
  expect min(depth(piece.to).abs(), distance_to_strokes(wires, piece.to)) < 0.01
  piece.to
}

// It's at a corner of the sheet, so there are all kinds of edge.
test "after any use of the tools, each end joins the nearest place that counts, or none" {
  set_time_limit(10m)
  seed = each(0..12) * 10_000
  middle = vec2(232, 172) * vec2(each(-1, 1), each(-1, 1))
  outline = List.filled_by(5, k => middle + direction(F32(k) * tau / 5 + random(seed)) * 40)
  var dish = Dish(outline, 1), cuts = List<Stroke>(), count = 0
  for turn in 0..12 {
    draw = seed + turn * 100
    tool = [Tool.wire, :wire, :tweezers, :wire, :knife, :wire][turn % 6]
    var path: List<Vec2> = [middle + somewhere(draw) / 7]
    for k in 0..(random(draw + 1) * (if tool == :wire { 9 } else { 2 })).to_int_clamped(0, 8) {
      stride = direction(random(draw + 2) * tau + F32(k) * (0.6 + random(draw + 3)))
      path.push(path[k] + stride * (3.1 + random(draw + 10 + k) * 12))
    }

    if tool == :knife { cuts.extend(strokes_of(path)) }
    others = middles_of(dish.form)
    var joined = List<List<Stroke>>()
    for mark in marks_along(grip_of(tool), path, move: next_move(dish.form)) {
      before = middles_of(dish.form)
      dish.apply(mark)
      if mark is not :join(_, _) { continue }
      after = middles_of(dish.form)
      expect after[..before.size] == before
      joined.push(after[before.size..])
    }

    expect joined.size == if tool == :wire { 2 } else { 0 }
    if tool != :wire { continue }
    start = checked_join(joined[0], path[0], others, place => depth_of(place, outline, cuts))
    wires = others + strokes_of(before_last_approach([start] + path))
    _ = checked_join(joined[1], path[path.size - 1], wires, place => depth_of(place, outline, cuts))
    count += joined.count(added => not added.is_empty())
  }

  expect count > 0
}

fn depth_of(place: Vec2, outline: [Vec2], cuts: [Stroke]) -> F32 {
  in_sheet = min(256 - place.x.abs(), 196 - place.y.abs())
  min(min(depth_in(outline, place), in_sheet), distance_to_strokes(cuts, place) - 3.5)
}

test "a hook joins its own wire only if it has been more than 12 units away since" {
  (length, is_joined): (F32, Bool) = each((10, false), (11, true))
  var dish = blank_gel()
  use_tool(edit dish, :wire, [vec2(-90, 0), vec2(length, 0), vec2(length, 5), vec2(0, 5)])
  expect has_brass(dish, vec2(0, 2.5), within: 1) == is_joined
}

test "an older wire under a wire's tail still counts, so an end that's on it joins nothing else" {
  var dish = blank_gel()
  use_tool(edit dish, :wire, [vec2(-90, 0), vec2(0, 0)])
  dish.apply(:line(:wire([vec2(5, -50), vec2(5, 50)], :design)))
  use_tool(edit dish, :wire, [vec2(-90, 0), vec2(0, 0)])
  expect not has_brass(dish, vec2(2.5, 0), within: 1)
}

// A move that's made in the past can fall in the middle of a slow drag.
test "a wire's tail doesn't count even if the tweezers have been at it before it's let go" {
  var dish = blank_gel()
  dish.apply(:line(:wire([vec2(5, -50), vec2(5, 50)], :design)))
  for mark in marks_along(grip_of(:wire), [vec2(-90, 0), vec2(0, 0)]) {
    if mark is :join(_, _) { dish.apply(:line(:tweezers([vec2(-14, 0)]))) }
    dish.apply(mark)
  }

  expect has_brass(dish, vec2(2.5, 0), within: 1) and not has_brass(dish, vec2(-14, 0), within: 1)
}

// The notch opens to the right, until it's moved and turned. A hand's outline is rounded a little.
test "a join to a sharp notch in the edge is tight too, at its tip or its side" {
  set_time_limit(10m)
  (degrees, seed): (F32, Int) = (each(10, 20, 30, 54, 90), each(0..12) * 10)
  side = direction(degrees / 2 * tau / 360)
  half: List<Vec2> = [side * 5.1, side * 60, vec2(-60, 90)]
  outline = placed(half + half.reversed().map(at => vec2(at.x, -at.y)) + [Vec2.zero()], seed)
  var dish = Dish(outline, 1)
  if seed % 20 == 0 { use_tool(edit dish, :outline, outline) }

  use_tool(edit dish, :wire, placed([vec2(-200, 10), vec2(random(seed + 2) * 7 - 3, 3.5)], seed))
  sides = placed([vec2(-15, 25), vec2(-15, -25)], seed)
  expect not can_seep(dish, sides[0], sides[1])
}

test "a wire down the moth's body parts its wings, from anywhere near the notch between them" {
  set_time_limit(10m)
  outline = Pattern.moth.design(1).outline
  var dish = Dish(outline, 1)
  end = outline[110] + direction(F32(each(0..=8)) * tau / -16) * 5.5
  use_tool(edit dish, :wire, [vec2(0, -52), end])
  expect not can_seep(dish, vec2(-30, 0), vec2(30, 0))
}
