// Which cells a drop wets: those that it can reach through open gel, without leaving its circle.
import gpu
import shading { Vec2 }
import ./cell { Cell }
import ./handling { Dose, dry }
import ./lattice { cell_count, place_of, row }
import ./seepage { is_open }

pub const drop_radius: F32 = 12

// A drop's circle fits in a patch that has this many cells to each side of its middle one.
const extent = 14

// A cell of the patch, counted from a corner that's just outside it.
type Offset = Int where 1 <= it <= 2 * extent + 1
data Spot { across: Offset, down: Offset }

type Corner = Int where -cell_count <= it <= cell_count

// The cells in a drop's circle, with the nearest to its middle first. The CPU puts them in order,
// so that every GPU breaks a tie in the same way.
pub type Circle { corner: Corner, spots: gpu.Buffer<Spot> }

pub fn Circle.new(center: Vec2) -> Circle {
  limit = lattice.size / 2 - 2
  corner = lattice.cell_at(center.max(-limit).min(limit)) - (extent + 1) * (row + 1)
  var found = List<(F32, Spot)>()
  for down in 1..=2 * extent + 1 {
    for across in 1..=2 * extent + 1 {
      k = lattice.CellIndex.of(corner + across + down * row) else continue
      distance = (place_of(k) - center).length()
      if distance < drop_radius { found.push((distance, Spot { across, down })) }
    }
  }

  found.sort_with((a, b) => a.0 < b.0)
  Circle { corner, spots: gpu.Buffer.of(found.map(pair => pair.1)) }
}

// Takes away the doses of all the cells that the drop can't reach.
pub fn Circle.confine(self, edit doses: gpu.Buffer<Dose>, cells: gpu.Buffer<Cell>) {
  require doses.size == cells.size
  claim doses.size == old doses.size
  claim every sides: List<Bool> {
    not is_wall_between(sides, cells.items()) or every j in 0..doses.size {
      every k in 0..doses.size {
        doses.items()[j] == dry or doses.items()[k] == dry or sides[j] == sides[k]
      }
    }
  }

  wet = gpu.Buffer.filled_by(1, _ => spread(cells.items(), @corner, @spots.items()))
  doses.each((k, edit dose) => {
    (across, down) = ((k - @corner) % row, (k - @corner) / row)
    if not has(wet.items()[0], across, down) { dose = dry }
  })
}

// A bit for each cell of the patch.
type Patch = [u32; 32]

fn has(patch: Patch, across: Int, down: Int) -> Bool {
  0 <= across < 32 and 0 <= down < 32 and (patch[down] >> across) & 1 == 1
}

// No wall parts any of the patch's cells from the cell `start`.
spec fn is_joined(patch: Patch, cells: [Cell], corner: Int, start: Int) -> Bool {
  is_open(cells, start) and every sides: List<Bool> {
    not is_wall_between(sides, cells) or every x in 0..32 {
      every y in 0..32 {
        k = corner + x + y * row
        not has(patch, x, y) or (is_open(cells, k) and sides[k] == sides[start])
      }
    }
  }
}

fn spread(cells: [Cell], corner: Corner, spots: [Spot]) -> Patch {
  claim result == [0; 32] or any start in 0..cells.size { is_joined(result, cells, corner, start) }

  var wet: Patch = [0; 32]
  start = spots.first_where(spot => is_open(cells, corner + spot.across + spot.down * row))
    else return wet
  wet[start.down] = 1 << start.across

  // Each pass but the last wets at least one cell, and the first wets nearly all of them.
  for _ in 0..spots.size {
    invariant is_joined(wet, cells, corner, corner + start.across + start.down * row)

    var has_spread = false
    for spot in spots {
      (x, y) = (spot.across, spot.down)
      if has(wet, x, y) or not is_open(cells, corner + x + y * row) { continue }
      if is_beside(wet, x, y) {
        wet[y] |= 1 << x
        has_spread = true
      }
    }

    if not has_spread { break }
  }

  wet
}

fn is_beside(patch: Patch, x: Offset, y: Offset) -> Bool {
  has(patch, x - 1, y)
    or has(patch, x + 1, y)
    or has(patch, x, y - 1)
    or has(patch, x, y + 1)
    or has(patch, x - 1, y - 1)
    or has(patch, x + 1, y + 1)
}

// `sides` puts each cell on one side or the other, and no two open neighbors are on different ones.
// So an unbroken wall of closed cells runs between the two.
pub spec fn is_wall_between(sides: [Bool], cells: [Cell]) -> Bool {
  sides.size == cells.size and every k in 0..cells.size {
    is_parted(sides, cells, k, k + 1)
      and is_parted(sides, cells, k, k + row)
      and is_parted(sides, cells, k, k + row + 1)
  }
}

spec fn is_parted(sides: [Bool], cells: [Cell], k: Int, other: Int) -> Bool {
  require sides.size == cells.size

  if is_open(cells, k) and is_open(cells, other) { sides[k] == sides[other] } else { true }
}

// However a wall runs, the cells that have changed are all on one side of it.
pub spec fn crosses_no_wall(before: [Cell], after: [Cell]) -> Bool {
  after.size == before.size and every sides: List<Bool> {
    not is_wall_between(sides, before) or every j in 0..before.size {
      every k in 0..before.size {
        after[j] == before[j] or after[k] == before[k] or sides[j] == sides[k]
      }
    }
  }
}
