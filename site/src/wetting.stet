// Which cells a drop wets.
import ./cell { Cell }
import ./lattice { row }
import ./seepage { is_open }

// `sides` puts each cell on one side or the other, and no two open neighbors are on different ones.
// So an unbroken wall of closed cells runs between the two.
pub spec fn is_wall_between(sides: [Bool], cells: [Cell]) -> Bool {
  sides.size == cells.size and every k in 0..cells.size {
    is_parted(sides, cells, k, k + 1)
      and is_parted(sides, cells, k, k + row)
      and is_parted(sides, cells, k, k + row + 1)
  }
}

spec fn is_parted(sides: [Bool], cells: [Cell], k: Int, other: Int) -> Bool {
  require sides.size == cells.size

  if is_open(cells, k) and is_open(cells, other) { sides[k] == sides[other] } else { true }
}

// However a wall runs, the cells that have changed are all on one side of it.
pub spec fn crosses_no_wall(before: [Cell], after: [Cell]) -> Bool {
  after.size == before.size and every sides: List<Bool> {
    not is_wall_between(sides, before) or every j in 0..before.size {
      every k in 0..before.size {
        after[j] == before[j] or after[k] == before[k] or sides[j] == sides[k]
      }
    }
  }
}
