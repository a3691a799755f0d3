test "a cell is found at its own place" (k: CellIndex) { expect cell_at(place_of(k)) == k }

test "the cells that salt seeps between are one unit apart" {
  k = cell_at(vec2(each(-200.0, 31.0), each(-150.0, 0.0, 1.0)))
  neighbor = k + each(1, row, row + 1) * each(-1, 1)
  expect ((place_of(neighbor) - place_of(k)).length() - 1).abs() < 0.001
}
