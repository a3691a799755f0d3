// When a step has to put a cell in a band, and when it may add solid there. It's all worked out
// from the cells as they were, without the code that finds neighbors or reacts.
import ./cell { Cell }
import ./conservation { inflow }
import ./salts { Salt, Solid, capacity, habit }
import ./seepage { Row, is_open }

// The pairs are written out again here, so that a slip in the table of solids fails the proofs.
pub spec fn dye_of(solid: Solid) -> Salt {
  match solid {
    :emberstone => :rubine
    :honeyglass => :aurel
    :tidespar => :cerule
    :fernite => :viridine
  }
}

// The concentration of a pair, from how many grains of each are dissolved.
pub spec fn product(dye: Int, limpid: Int) -> Int {
  min(dye, 40_000) * min(limpid, 40_000) / 10_000
}

pub proof fn less_is_weaker(dye: Int, limpid: Int, more_dye: Int, more_limpid: Int) {
  require 0 <= dye <= more_dye and 0 <= limpid <= more_limpid
  claim product(dye, limpid) <= product(more_dye, more_limpid)
}

// A cell reacts once it has traded with its neighbors.
pub spec fn concentration(cells: [Cell], k: Size, row: Row, solid: Solid) -> Int {
  require k < cells.size

  dye = cells[k].dissolved[Int(dye_of(solid))] + inflow(cells, k, row, dye_of(solid))
  limpid = cells[k].dissolved[Int(Salt.limpid)] + inflow(cells, k, row, :limpid)
  product(dye, limpid)
}

spec fn is_fresh(cells: [Cell], k: Int) -> Bool { is_open(cells, k) and cells[k].is_fresh }

spec fn is_old(cells: [Cell], k: Int) -> Bool {
  is_open(cells, k) and cells[k].seeds > 0 and not cells[k].is_fresh
}

// A band that has just formed is beside this cell, and no older one is.
pub spec fn is_reached(cells: [Cell], k: Size, row: Row) -> Bool {
  is_beside_fresh = is_fresh(cells, k - 1)
    or is_fresh(cells, k + 1)
    or is_fresh(cells, k - row)
    or is_fresh(cells, k + row)
    or is_fresh(cells, k - row - 1)
    or is_fresh(cells, k + row + 1)
  is_beside_old = is_old(cells, k - 1)
    or is_old(cells, k + 1)
    or is_old(cells, k - row)
    or is_old(cells, k + row)
    or is_old(cells, k - row - 1)
    or is_old(cells, k + row + 1)
  is_beside_fresh and not is_beside_old
}

// Clear gel joins a band if some pair can start one, or can spread one that has reached it.
spec fn joins(cells: [Cell], k: Size, row: Row) -> Bool {
  require k < cells.size

  can_start = any solid: Solid { concentration(cells, k, row, solid) >= habit(solid).to_start }
  can_spread = any solid: Solid {
    concentration(cells, k, row, solid) >= habit(solid).to_spread
  }

  cells[k].seeds == 0 and (can_start or (can_spread and is_reached(cells, k, row)))
}

spec fn can_thicken(cells: [Cell], k: Size, row: Row, solid: Solid) -> Bool {
  require k < cells.size

  concentration(cells, k, row, solid) >= habit(solid).to_thicken
    and cells[k].solid(solid) < capacity
}

// The open cell k, which becomes `after`, joins a band exactly when it should, and never leaves
// one.
pub spec fn is_seeded_by_rule(cells: [Cell], k: Size, row: Row, after: Cell) -> Bool {
  require k < cells.size

  if joins(cells, k, row) {
    after.is_fresh and after.seeds > 0
  } else {
    not after.is_fresh and after.seeds == cells[k].seeds
  }
}

// It gains solid exactly when it's in a band and some solid can thicken, and it gains no other
// kind.
pub spec fn is_thickened_by_rule(cells: [Cell], k: Size, row: Row, after: Cell) -> Bool {
  require k < cells.size

  must_gain = after.seeds > 0 and any solid: Solid { can_thicken(cells, k, row, solid) }
  (after.solids != cells[k].solids) == must_gain and every solid: Solid {
    can_thicken(cells, k, row, solid) or after.solid(solid) == cells[k].solid(solid)
  }
}
