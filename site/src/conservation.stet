// The proof that a step loses nothing. Cut the list of cells anywhere, and the cells before the cut
// have gained just what seeped across it. Nothing seeps across a cut at the very end.
import ./cell { Cell }
import ./salts { Salt }
import ./seepage { Row, is_open, trade }

pub spec fn total(cells: [Cell], salt: Salt) -> Int { cells.sum(cell => cell.held(salt)) }

spec fn flow(cells: [Cell], from: Int, to: Int, salt: Salt) -> Int {
  if is_open(cells, from) and is_open(cells, to) { trade(cells[from], cells[to], salt) } else { 0 }
}

// What cell k gains from its six neighbors, less what it loses to them.
pub spec fn inflow(cells: [Cell], k: Size, row: Row, salt: Salt) -> Int {
  flow(cells, k - 1, k, salt)
    + flow(cells, k + 1, k, salt)
    + flow(cells, k - row, k, salt)
    + flow(cells, k + row, k, salt)
    + flow(cells, k - row - 1, k, salt)
    + flow(cells, k + row + 1, k, salt)
}

// What the cells before `cut` gain from the cells that are `apart` places after each of them.
spec fn gained(cells: [Cell], cut: Int, apart: Size, salt: Salt) -> Int {
  decreases cut

  if cut <= 0 or cut > cells.size { return 0 }
  gained(cells, cut - 1, apart, salt) + flow(cells, cut - 1 + apart, cut - 1, salt)
}

// The part of that which comes from beyond the cut. The rest only moves among those cells.
spec fn across(cells: [Cell], cut: Int, apart: Size, salt: Salt) -> Int {
  gained(cells, cut, apart, salt) - gained(cells, cut - apart, apart, salt)
}

proof fn moving_the_cut(cells: [Cell], k: Size, apart: Size, salt: Salt) {
  require k < cells.size
  claim across(cells, k + 1, apart, salt) - across(cells, k, apart, salt)
    == flow(cells, k - apart, k, salt) + flow(cells, k + apart, k, salt)
}

proof fn nothing_comes_from_past_the_end(cells: [Cell], cut: Int, apart: Size, salt: Salt) {
  require cells.size - apart <= cut <= cells.size
  decreases cells.size - cut
  claim gained(cells, cut, apart, salt) == gained(cells, cells.size, apart, salt)

  if cut < cells.size { nothing_comes_from_past_the_end(cells, cut + 1, apart, salt) }
}

proof fn gain_crosses_the_cut(cells: [Cell], next: [Cell], cut: Size, row: Row, salt: Salt) {
  require cut <= cells.size and next.size == cells.size
  require every k in 0..cells.size {
    next[k].held(salt) == cells[k].held(salt) + inflow(cells, k, row, salt)
  }

  claim total(next[..cut], salt) - total(cells[..cut], salt)
    == across(cells, cut, 1, salt)
      + across(cells, cut, row, salt)
      + across(cells, cut, row + 1, salt)

  if cut > 0 {
    // Taking the last cell out of each sum by hand saves the prover a long search.
    prove total(next[..cut], salt) == total(next[..cut - 1], salt) + next[cut - 1].held(salt)

    // The same goes for the cells as they were.
    prove total(cells[..cut], salt) == total(cells[..cut - 1], salt) + cells[cut - 1].held(salt)

    gain_crosses_the_cut(cells, next, cut - 1, row, salt)
    moving_the_cut(cells, cut - 1, 1, salt)
    moving_the_cut(cells, cut - 1, row, salt)
    moving_the_cut(cells, cut - 1, row + 1, salt)
  }
}

pub proof fn nothing_is_lost(cells: [Cell], next: [Cell], row: Row, salt: Salt) {
  require next.size == cells.size
  require every k in 0..cells.size {
    next[k].held(salt) == cells[k].held(salt) + inflow(cells, k, row, salt)
  }

  claim total(next, salt) == total(cells, salt)

  gain_crosses_the_cut(cells, next, cells.size, row, salt)

  // Neighbors lie in three directions, and nothing crosses the last cut in any of them.
  nothing_comes_from_past_the_end(cells, cells.size - 1, 1, salt)
  nothing_comes_from_past_the_end(cells, cells.size - row, row, salt)
  nothing_comes_from_past_the_end(cells, cells.size - row - 1, row + 1, salt)
}
