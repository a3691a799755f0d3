// A step of the whole gel, in which salts seep between neighbors and then each cell reacts.
//
// The cells are hexagons, in rows like bricks. The rows are `row + 1` and `row` cells long by
// turns, so in the list of cells, each one's neighbors are 1, `row` and `row + 1` places to either
// side.
import gpu
import ./cell { Cell }
import ./conservation { total }
import ./salts { Salt, Solid }

pub type Row = Int where 2 <= it <= 4096

// Fills `next` with what becomes of `cells`. The loop runs on the GPU if that's where they are.
pub fn step(cells: [Cell], edit next: [Cell], row: Row) {
  require next.size == cells.size

  // No grain of any salt is made or lost.
  claim every salt: Salt { total(next, salt) == total(cells, salt) }

  // Solids never drift or dissolve.
  claim every k in 0..cells.size {
    every solid: Solid { next[k].solid(solid) >= cells[k].solid(solid) }
  }

  // Nothing gets into a closed cell, or out of one.
  claim every k in 0..cells.size {
    if not cells[k].is_open { next[k] == cells[k] }
  }

  gpu.each_index(cells.size, k => {
    invariant every done in 0..k { next[done] == stepped(cells, done, row) }

    next[k] = stepped(cells, k, row)
  })

  prove every salt: Salt { total(next, salt) == total(cells, salt) } by {
    conservation.nothing_is_lost(cells, next, row, salt)
  }
}

pub fn stepped(cells: [Cell], k: Size, row: Row) -> Cell {
  require k < cells.size
  claim every salt: Salt {
    result.held(salt) == cells[k].held(salt) + inflow(cells, k, row, salt)
  }

  claim every solid: Solid { result.solid(solid) >= cells[k].solid(solid) }
  claim if not cells[k].is_open { result == cells[k] }

  var cell = cells[k]
  if not cell.is_open { return cell }
  for salt in Salt.all { cell.dissolved[Int(salt)] += inflow(cells, k, row, salt) }

  cell.react(is_beside_fresh(cells, k, row))
  cell
}

// What cell k gains from its six neighbors, less what it loses to them.
pub fn inflow(cells: [Cell], k: Size, row: Row, salt: Salt) -> i32 {
  flow(cells, k - 1, k, salt)
    + flow(cells, k + 1, k, salt)
    + flow(cells, k - row, k, salt)
    + flow(cells, k + row, k, salt)
    + flow(cells, k - row - 1, k, salt)
    + flow(cells, k + row + 1, k, salt)
}

// How much seeps from one cell to another, which is negative if it goes the other way. Division
// rounds toward zero, so the two cells agree on it to the grain.
pub fn flow(cells: [Cell], from: Int, to: Int, salt: Salt) -> i32 {
  if not (is_open(cells, from) and is_open(cells, to)) { return 0 }
  (cells[from].dissolved[Int(salt)] - cells[to].dissolved[Int(salt)]) / salt.drag
}

fn is_open(cells: [Cell], k: Int) -> Bool { 0 <= k < cells.size and cells[k].is_open }

fn is_fresh(cells: [Cell], k: Int) -> Bool { is_open(cells, k) and cells[k].is_fresh }

fn is_beside_fresh(cells: [Cell], k: Size, row: Row) -> Bool {
  [1, row, row + 1].any(apart => is_fresh(cells, k - apart) or is_fresh(cells, k + apart))
}
