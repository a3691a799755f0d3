import ./salts { measure }
import ./helpers/dishes { has_solid, pieces }

fn run(take cells: List<Cell>, row: Row, steps: Int) -> List<Cell> {
  var next = copy cells
  for _ in 0..steps {
    step(cells, edit next, row)
    swap(edit cells, edit next)
  }

  cells
}

// A narrow tube of gel, in 100 pairs of rows, with dye at the top. It has all soaked in already, so
// its front only slows down, where a puddle would keep feeding it.
fn tube(dye: Salt) -> List<Cell> {
  var cells = List.filled(500, Cell { is_open: true, dissolved: [0, 0, 0, 0, measure] })
  for k in 0..10 { cells[k].dissolved[Int(dye)] = 150 * measure }

  cells
}

// Where down the tube the solid is thicker than it is to either side.
fn bands(cells: [Cell], solid: Solid) -> List<Int> {
  thickness = List.filled_by(100, pair => cells[pair * 5].solid(solid))
  var peaks = List<Int>()
  for k in 3..99 {
    if thickness[k] > max(thickness[k - 1], thickness[k + 1]) { peaks.push(k) }
  }

  peaks
}

test "a salt seeps equally into six neighbors" {
  var cells = List.filled(30, Cell { is_open: true })
  cells[14].dissolved[Int(Salt.cerule)] = 705
  after = run(cells, 5, 1).map(cell => cell.dissolved[Int(Salt.cerule)])
  expect after[7..22] == [0, 100, 100, 0, 0, 0, 100, 105, 100, 0, 0, 0, 100, 100, 0]
}

test "each dye leaves separate bands down a tube, which get farther apart" {
  set_time_limit(3m)
  solid = Solid.all[each(0..4)]
  cells = run(tube(solid.dye), 2, 5000)
  found = bands(cells, solid)
  expect found.size >= 5
  expect found[found.size - 1] - found[found.size - 2] > found[1] - found[0]

  // The flood at the top is strong enough to start a band in any cell, so it leaves one mass. Below
  // that, clear gel lies between each peak and the next.
  separate = pieces(cells, 2, has_solid)
  expect separate.size >= 6 and separate[0].all(k => k < 22 * 5)
  for piece in separate[1..] { expect found.count(pair => piece.has(pair * 5)) == 1 }
}

test "a band drains the gel ahead of it" {
  cells = run(tube(:rubine), 2, 1500)
  last = cells.find_last_where(cell => cell.seeds > 0) else panic("there's no band")
  expect cells[..20].all(cell => cell.dissolved[Int(Salt.limpid)] < measure / 100)
  expect cells[last + 5].dissolved[Int(Salt.limpid)] < measure * 9 / 10
  expect cells[499].dissolved[Int(Salt.limpid)] == measure
}

test "no dye gets past a closed row" {
  var cells = tube(:aurel)
  for k in 30..33 { cells[k].is_open = false }

  after = run(cells, 2, 1000)
  expect after[29].held(:aurel) > measure
  expect after[30..].all(cell => cell.held(:aurel) == 0)
}

test "a fresh band spreads to its six neighbors in gel too weak to start one, and an old one doesn't" {
  is_fresh = each(true, false)
  var cells = List.filled(30, Cell { is_open: true, dissolved: [4000, 0, 0, 0, measure] })
  cells[14] = Cell { ..cells[14], seeds: 1, is_fresh }
  after = run(cells, 5, 1)
  grown = List.filled_by(30, k => Int(k)).filter(k => after[k].solid(:emberstone) > 0)
  expected: List<Int> = if is_fresh { [8, 9, 13, 14, 15, 19, 20] } else { [14] }
  expect grown == expected
}

test "a spreading band stops a cell short of an older one" {
  var cells = List.filled(30, Cell { is_open: true, dissolved: [4000, 0, 0, 0, measure] })
  cells[14] = Cell { ..cells[14], seeds: 1, is_fresh: true }
  cells[16].seeds = 1
  after = run(cells, 5, 1)
  expect has_solid(after[13]) and not has_solid(after[15])
  expect pieces(run(cells, 5, 10), 5, has_solid).map(piece => Int(piece.size)) == [23, 1]
}
