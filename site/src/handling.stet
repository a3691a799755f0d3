// All that a tool does to the cells. Where it acts is worked out beforehand, since a proof only
// follows a loop on the GPU if that has no floats.
import gpu
import ./cell { Cell }
import ./salts { Amount, Salt, capacity }

must only panic explicitly

// How many grains are poured on one cell, and how many go straight into its gel.
pub data Dose { on_top: Amount, within: Amount }

pub const dry = Dose { on_top: 0, within: 0 }

// A cell may have been opened or closed, but it has just what it had.
pub spec fn is_only_reshaped(before: [Cell], after: [Cell]) -> Bool {
  after.size == before.size
    and every k in 0..before.size { after[k] == Cell { ..before[k], is_open: after[k].is_open } }
}

// An open cell may have more of this salt, and nothing else is different.
pub spec fn is_only_poured_on(before: [Cell], after: [Cell], salt: Salt) -> Bool {
  after.size == before.size
    and every k in 0..before.size { is_only_wetted(before[k], after[k], salt) }
}

spec fn is_only_wetted(before: Cell, after: Cell, salt: Salt) -> Bool {
  if not before.is_open { return after == before }
  after == Cell { ..before, puddle: after.puddle, dissolved: after.dissolved }
    and after.held(salt) >= before.held(salt)
    and every other: Salt {
      after.puddle[Int(other)] >= before.puddle[Int(other)]
        and after.dissolved[Int(other)] >= before.dissolved[Int(other)]
        and (other == salt or after.held(other) == before.held(other))
    }
}

// How much of a dose a cell has room for.
spec fn taken(cell: Cell, salt: Salt, dose: Dose) -> Int {
  min(dose.on_top, capacity - cell.puddle[Int(salt)])
    + min(dose.within, capacity - cell.dissolved[Int(salt)])
}

pub fn pour(edit cells: [Cell], salt: Salt, doses: [Dose]) {
  require doses.size == cells.size
  claim is_only_poured_on(old cells, cells, salt)
  claim every k in 0..cells.size { doses[k] != dry or cells[k] == (old cells)[k] }
  claim every k in 0..cells.size {
    before = (old cells)[k]
    if before.is_open {
      cells[k].held(salt) == before.held(salt) + taken(before, salt, doses[k])
    }
  }

  gpu.each_index(cells.size, k => { cells[k] = poured_on(cells[k], salt, doses[k]) })
}

fn poured_on(cell: Cell, salt: Salt, dose: Dose) -> Cell {
  claim is_only_wetted(cell, result, salt)
  claim dose != dry or result == cell
  claim if cell.is_open {
    result.held(salt) == cell.held(salt) + taken(cell, salt, dose)
  }

  if not cell.is_open { return cell }
  var wetted = cell
  wetted.wet(salt, dose.on_top)
  wetted.steep(salt, dose.within)
  wetted
}

// A cell that's cut away or under a wire is only closed. It keeps all that's in it, and carries on
// if it's opened again.
pub fn set_open(edit cells: [Cell], are_open: [Bool]) {
  require are_open.size == cells.size
  claim is_only_reshaped(old cells, cells)
  claim every k in 0..cells.size { cells[k].is_open == are_open[k] }

  gpu.each_index(cells.size, k => { cells[k].is_open = are_open[k] })
}
