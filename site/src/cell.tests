// With one measure of limpid, a pair's concentration is just the amount of its dye.
fn steeped(dye: Salt, amount: Amount) -> Cell {
  var cell = Cell { is_open: true }
  cell.dissolved[Int(Salt.limpid)] = measure
  cell.dissolved[Int(dye)] = amount
  cell
}

fn grown(take cell: Cell, solid: Solid, is_reached: Bool = false) -> Int {
  cell.react(is_reached)
  cell.solid(solid)
}

test "a band starts at its threshold, and not a grain below it" (solid: Solid) {
  expect grown(steeped(solid.dye, habit(solid).to_start), solid) > 0
  expect grown(steeped(solid.dye, habit(solid).to_start - 1), solid) == 0
}

test "a mixture too weak to start a band still spreads one, and thickens one" (solid: Solid) {
  weak = steeped(solid.dye, habit(solid).to_spread)
  expect grown(weak, solid) == 0
  expect grown(weak, solid, is_reached: true) > 0

  weaker = steeped(solid.dye, habit(solid).to_thicken)
  expect grown(weaker, solid, is_reached: true) == 0
  expect grown(Cell { ..weaker, seeds: 1 }, solid) > 0
}

test "honeyglass takes two grains of aurel to three of limpid" {
  var cell = steeped(:aurel, 4800)
  cell.react(false)
  expect cell.solids == [0, 120, 0, 0]
  expect cell.dissolved == [0, 4560, 0, 0, 9640]
}

test "dyes make nothing without limpid" {
  var cell = Cell { is_open: true, seeds: most_seeds, dissolved: [capacity, capacity, 9, 9, 0] }
  cell.react(true)
  expect cell.solids == [0, 0, 0, 0]
}

test "a puddle soaks in to its last grain" {
  var cell = Cell { is_open: true, puddle: [0, 0, 50, 0, 0] }
  for _ in 0..50 { cell.react(false) }
  expect cell.dissolved == [0, 0, 50, 0, 0]
}

test "a pair's concentration is the product of its salts, up to four measures of each" {
  cell = Cell { dissolved: [3000, 50_000, 0, 7, 25_000], puddle: [9000; 5] }
  expect Solid.all.map(solid => cell.concentration(solid)) == [7500, 100_000, 0, 17]
}
