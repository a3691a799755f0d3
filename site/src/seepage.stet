// A step of the whole gel, in which salts seep between neighbors and then each cell reacts.
//
// The cells are hexagons, in rows like bricks. The rows are `row + 1` and `row` cells long by
// turns, so in the list of cells, each one's neighbors are 1, `row` and `row + 1` places to either
// side.
import gpu
import ./banding { is_seeded_by_rule, is_thickened_by_rule }
import ./cell { Cell }
import ./conservation { inflow, total }
import ./salts { Amount, Salt, Solid }

// No sum here overflows, and no amount goes below zero.
must only panic explicitly

pub type Row = Int where 2 <= it <= 4096

// Fills `next` with what becomes of `cells`. The loop runs on the GPU if that's where they are.
pub fn step(cells: [Cell], edit next: [Cell], row: Row) {
  require next.size == cells.size

  // No grain of any salt is made or lost.
  claim every salt: Salt { total(next, salt) == total(cells, salt) }

  // Salt only moves by seeping between open neighbors.
  claim every k in 0..cells.size {
    every salt: Salt {
      next[k].held(salt) == cells[k].held(salt) + inflow(cells, k, row, salt)
    }
  }

  // Solids never drift or dissolve.
  claim every k in 0..cells.size {
    every solid: Solid { next[k].solid(solid) >= cells[k].solid(solid) }
  }

  // Nothing gets into a closed cell, or out of one.
  claim every k in 0..cells.size {
    if not cells[k].is_open { next[k] == cells[k] }
  }

  // Bands start, spread and thicken just when they should, and no cell ever leaves one.
  claim every k in 0..cells.size {
    if cells[k].is_open {
      next[k].is_open
        and is_seeded_by_rule(cells, k, row, next[k])
        and is_thickened_by_rule(cells, k, row, next[k])
    }
  }

  gpu.each_index(cells.size, k => { next[k] = stepped(cells, k, row) })

  prove every salt: Salt { total(next, salt) == total(cells, salt) } by {
    conservation.nothing_is_lost(cells, next, row, salt)
  }
}

pub fn stepped(cells: [Cell], k: Size, row: Row) -> Cell {
  require k < cells.size
  claim every salt: Salt {
    result.held(salt) == cells[k].held(salt) + inflow(cells, k, row, salt)
  }

  claim every solid: Solid { result.solid(solid) >= cells[k].solid(solid) }
  claim if not cells[k].is_open { result == cells[k] }
  claim result.is_open == cells[k].is_open
  claim if cells[k].is_open { is_seeded_by_rule(cells, k, row, result) }
  claim if cells[k].is_open { is_thickened_by_rule(cells, k, row, result) }

  if not cells[k].is_open { return cells[k] }
  var cell = after_seeping(cells, k, row)
  cell.react(is_reached(cells, k, row))
  cell
}

// Whether a spreading band has reached this clear cell. It stops short of any older band, or the
// rings near a drop would run together into one rippled mass.
fn is_reached(cells: [Cell], k: Size, row: Row) -> Bool {
  require k < cells.size
  claim if cells[k].seeds == 0 { result == banding.is_reached(cells, k, row) }

  around = neighbors(cells, k, row)
  around.any(other => other.is_fresh) and around.all(other => other.is_fresh or other.seeds == 0)
}

fn after_seeping(cells: [Cell], k: Size, row: Row) -> Cell {
  require k < cells.size and cells[k].is_open
  claim every salt: Salt {
    result.held(salt) == cells[k].held(salt) + inflow(cells, k, row, salt)
  }

  claim result == Cell { ..cells[k], dissolved: result.dissolved }
  claim every solid: Solid {
    result.concentration(solid) == banding.concentration(cells, k, row, solid)
  }

  dissolved = [
    seeped(cells, k, row, :rubine),
    seeped(cells, k, row, :aurel),
    seeped(cells, k, row, :cerule),
    seeped(cells, k, row, :viridine),
    seeped(cells, k, row, :limpid),
  ]

  Cell { ..cells[k], dissolved }
}

// How much of a salt is dissolved in cell k once it has traded with its neighbors.
fn seeped(cells: [Cell], k: Size, row: Row, salt: Salt) -> Amount {
  require k < cells.size and cells[k].is_open
  claim result == cells[k].dissolved[Int(salt)] + inflow(cells, k, row, salt)

  own = cells[k]
  [a, b, c, d, e, f] = neighbors(cells, k, row)
  own.dissolved[Int(salt)]
    + trade(a, own, salt)
    + trade(b, own, salt)
    + trade(c, own, salt)
    + trade(d, own, salt)
    + trade(e, own, salt)
    + trade(f, own, salt)
}

// How much seeps from one cell to another, which is negative if it goes the other way. Division
// rounds toward zero, so the two cells agree on it to the grain.
pub fn trade(from: Cell, to: Cell, salt: Salt) -> i32 {
  // It only seeps toward the cell that has less, and does so unless the two are nearly level.
  spec excess = from.dissolved[Int(salt)] - to.dissolved[Int(salt)]
  claim (result > 0) == (excess >= salt.drag) and (result < 0) == (excess <= -salt.drag)

  (from.dissolved[Int(salt)] - to.dissolved[Int(salt)]) / salt.drag
}

fn neighbors(cells: [Cell], k: Size, row: Row) -> [Cell; 6] {
  require k < cells.size

  [
    neighbor(cells, k, k - 1),
    neighbor(cells, k, k + 1),
    neighbor(cells, k, k - row),
    neighbor(cells, k, k + row),
    neighbor(cells, k, k - row - 1),
    neighbor(cells, k, k + row + 1),
  ]
}

// A cell stands in for any of its neighbors that's closed, since it trades nothing with itself.
fn neighbor(cells: [Cell], k: Size, other: Int) -> Cell {
  require k < cells.size

  cells[if is_open(cells, other) { other } else { k }]
}

pub fn is_open(cells: [Cell], k: Int) -> Bool { 0 <= k < cells.size and cells[k].is_open }
