// A step is proved to move salt only between open neighbors. So a barrier is tight if it parts the
// open cells into pieces that don't touch.
import math { tau }
import shading { Vec2, direction, random, sin, smoothstep, vec2 }
import ./cell { Cell }
import ./dish { Dish }
import ./hand { Tool }
import ./lattice { place_of }
import ./shapes { trace_curve }
import ./helpers/dishes { blank_gel, can_seep, cell_of, line_of, pieces, use_tool }
import ./helpers/figures { circle, down_the_middle, somewhere, whole_sheet }

// A lumpy loop, drawn by a shaky hand whose moves are shorter than a tool's stride.
fn shaky_loop(center: Vec2, seed: Int) -> List<Vec2> {
  var path =
    trace_curve(60, t => center + direction(t * tau) * (18 + 5 * sin((t * 3 + random(seed)) * tau)))
  for k in 1..60 { path[k] += direction(random(seed * 60 + k) * tau) }
  path
}

test "a curved wire or cut that's made by hand has no gaps, anywhere on the sheet" {
  set_time_limit(10m)
  (tool, seed) = (each(Tool.wire, :knife), each(0..6))
  var dish = Dish(whole_sheet, 1)
  (center, outside) = (somewhere(seed), somewhere(seed) + vec2(32, 0))
  path = shaky_loop(center, seed)
  use_tool(edit dish, tool, path[..50])
  expect can_seep(dish, center, outside)
  use_tool(edit dish, tool, path[49..])
  expect not can_seep(dish, center, outside)
}

test "a gate lets salt through until it's wired shut again, at any slant" {
  set_time_limit(10m)
  seed = each(0..12)
  (gate, along) = (somewhere(seed), direction(F32(seed) * tau / 24))
  across = vec2(-along.y, along.x)
  (left, right) = (gate + across * 20, gate - across * 20)
  var dish = Dish(whole_sheet, 1)
  use_tool(edit dish, :wire, [gate - along * 700, gate + along * 700])
  expect not can_seep(dish, left, right)
  use_tool(edit dish, :tweezers, [gate])
  expect can_seep(dish, left, right)

  // The new wire only just reaches the old one's ends, and is a little askew. It needs no join.
  mend = [gate - along * 9 + across, gate + along * 9 - across]
  var unjoined = copy dish
  unjoined.apply(:line(:wire(mend, :design)))
  use_tool(edit dish, :wire, mend)
  expect not can_seep(dish, left, right) and not can_seep(unjoined, left, right)
}

test "a cut right across the gel parts it, and the tweezers don't mend it" {
  set_time_limit(10m)
  seed = each(0..12)
  (middle, along) = (somewhere(seed), direction(F32(seed) * tau / 24))
  across = vec2(-along.y, along.x) * 6
  var dish = Dish(whole_sheet, 1)
  use_tool(edit dish, :knife, [middle - along * 700, middle + along * 700])
  use_tool(edit dish, :tweezers, [middle])
  expect not can_seep(dish, middle + across, middle - across)
}

// In the list of cells, the end of one row is beside the start of the next.
test "every open cell's neighbors are really beside it, all round the sheet's edge" {
  var dish = Dish(whole_sheet, 1)
  corners = [vec2(-260, -200), vec2(260, -200), vec2(260, 200), vec2(-260, 200), vec2(-260, -200)]
  if each(false, true) { use_tool(edit dish, :tweezers, corners) }
  expect dish.cells.items().count(cell => cell.is_open) > 230_000
  for k, cell in dish.cells.items() {
    if not cell.is_open { continue }
    for apart in [1, lattice.row, lattice.row + 1] {
      expect (place_of(k + apart) - place_of(k)).length() < 1.01
      expect (place_of(k - apart) - place_of(k)).length() < 1.01
    }
  }
}

fn rubine_to_each_side(dish: Dish) -> (Int, Int) {
  var left = 0, right = 0
  for k, cell in dish.cells.items() {
    if place_of(k).x < 0 { left += cell.held(:rubine) } else { right += cell.held(:rubine) }
  }

  (left, right)
}

test "a drop beside a wire or a cut wets its own side as if that weren't there, and never the other" {
  set_time_limit(10m)
  (tool, distance): (Tool, F32) = (each(Tool.wire, :knife), each(5, 12))
  var dish = blank_gel()
  var unbarred = copy dish
  use_tool(edit dish, tool, down_the_middle)
  use_tool(edit dish, :dropper, [vec2(-distance, 0)])
  use_tool(edit unbarred, :dropper, [vec2(-distance, 0)])
  (left, right) = rubine_to_each_side(dish)
  expect left > 0 and right == 0
  for k, cell in dish.cells.items() {
    if cell.is_open and place_of(k).x < 0 { expect cell == unbarred.cells.items()[k] }
  }

  for _ in 0..60 { dish.step() }
  expect rubine_to_each_side(dish) == (left, 0)
}

test "a drop goes round a wire's end, but only inside its own circle" {
  (center, beyond, is_wet) = each(
    (vec2(-4, -2), vec2(4, -6), true),
    (vec2(-4, -11), vec2(4, -11), false),
    (vec2(-4, -40), vec2(4, -40), false),
  )
  var dish = blank_gel()
  use_tool(edit dish, :wire, [vec2(0, -200), vec2(0, 0)])
  use_tool(edit dish, :dropper, [center])
  expect cell_of(dish, center).held(:rubine) > 0
  expect (cell_of(dish, beyond).held(:rubine) > 0) == is_wet
}

test "a drop right on a wire wets one side, and one in a cut wets the nearer bank" {
  var wired = blank_gel()
  var cut = copy wired
  use_tool(edit wired, :wire, down_the_middle)
  use_tool(edit wired, :dropper, [vec2(0, 0)])
  (left, right) = rubine_to_each_side(wired)
  expect (left > 0) != (right > 0)

  use_tool(edit cut, :knife, down_the_middle)
  use_tool(edit cut, :dropper, [vec2(2, 0)])
  expect rubine_to_each_side(cut).0 == 0 and rubine_to_each_side(cut).1 > 0
}

// The pieces of open gel inside a drop's circle that it may start from. There are two only in a
// tie.
fn nearest_pieces(dish: Dish, center: Vec2) -> List<List<Size>> {
  var cells: List<Cell> = copy dish.cells.items(), nearest: F32 = 12
  for k in 0..cells.size {
    distance = (place_of(k) - center).length()
    if distance >= 12 { cells[k].is_open = false }
    if cells[k].is_open { nearest = min(nearest, distance) }
  }

  pieces(cells, lattice.row, cell => cell.is_open)
    .filter(piece => piece.any(k => (place_of(k) - center).length() < nearest + 0.001))
}

fn is_wetted_just_on(piece: [Size], before: Dish, after: Dish, center: Vec2) -> Bool {
  var expected: List<Cell> = copy before.cells.items()
  for k in piece {
    cover = smoothstep(12, 6, (place_of(k) - center).length())
    expected[k].wet(:rubine, i32((1600 * cover * 10_000).to_int_clamped(0, 16_000_000)))
    expected[k].steep(:rubine, i32((3 * cover * 10_000).to_int_clamped(0, 30_000)))
  }

  after.cells.items() == expected
}

// Some are at the sheet's edges and corners, where the list of cells wraps round or ends.
test "among any barriers, a drop wets all that it can reach in its circle, and nothing else" {
  set_time_limit(10m)
  seed = each(0..18) * 1000
  spot = vec2(F32(seed / 1000 % 3 - 1) * 252, F32(seed / 3000 % 3 - 1) * 192)
  var barred = Dish(whole_sheet, 1)
  for turn, tool in [Tool.wire, :knife, :wire, :tweezers, :wire] {
    path = List.filled_by(3, k => spot + somewhere(seed + turn * 3 + k) / 6)
    barred.apply(:line(line_of(tool, if tool == :tweezers { path[..1] } else { path })))
  }

  for k in 100..108 {
    center = spot + somewhere(seed + k) / 10
    var dish = copy barred
    use_tool(edit dish, :dropper, [center])
    starts = nearest_pieces(barred, center)
    if starts.is_empty() {
      expect dish.cells.items() == barred.cells.items()
    } else {
      expect starts.any(piece => is_wetted_just_on(piece, barred, dish, center))
    }
  }
}

// It goes round more than once, and ends inside where it began, as a hand's loop often does.
fn overshot_loop(turns: F32) -> List<Vec2> {
  trace_curve(90, t => direction(t * turns * tau) * (170 - 45 * t))
}

test "a loop that overlaps itself leaves no edge inside the gel for a dip to wet" {
  var dish = Dish(whole_sheet, 1)
  path = overshot_loop(1.2)
  use_tool(edit dish, :outline, path)
  dish.apply(:dip(:rubine, 10))
  (at_rim, at_end) = (lattice.cell_at(path[10] * 0.98), lattice.cell_at(path[85]))
  expect dish.cells.items()[at_rim].held(:rubine) > 0
  expect dish.cells.items()[at_end].is_open and dish.cells.items()[at_end].held(:rubine) == 0
}

test "a cut outlasts a smaller outline, and then a wider one" {
  set_time_limit(5m)
  var dish = blank_gel()
  use_tool(edit dish, :knife, down_the_middle)
  use_tool(edit dish, :outline, circle(120, sides: 40))
  expect not can_seep(dish, vec2(-20, 0), vec2(20, 0))
  expect not cell_of(dish, vec2(-150, 0)).is_open

  use_tool(edit dish, :outline, circle(170, sides: 40))
  expect can_seep(dish, vec2(-20, 0), vec2(-150, 0))
  expect not can_seep(dish, vec2(-20, 0), vec2(20, 0))

  dish.apply(:dip(:rubine, 96))
  for bank in [vec2(-5, 0), vec2(5, 0)] { expect cell_of(dish, bank).held(:rubine) > 0 }
}
