const triangle = [vec2(-200, -100), vec2(200, -100), vec2(0, 150)]

fn Dish.at(self, x: F32, y: F32) -> Cell { @cells.items()[lattice.cell_at(vec2(x, y))] }

fn Dish.totals(self) -> List<Int> {
  Salt.all.map(salt => @cells.items().sum(cell => cell.held(salt)))
}

test "the gel is open inside its outline, and nowhere else" {
  dish = Dish(triangle, 1)
  expect dish.at(150, -90).is_open and dish.at(0, 140).is_open
  expect not dish.at(150, 90).is_open and not dish.at(0, -103).is_open
}

// In the list of cells, the end of one row is beside the start of the next.
test "an outline that's too large leaves the sheet's edges closed, so nothing seeps round" {
  dish = Dish(triangle.map(corner => corner * 50), 1)
  expect dish.at(250, 0).is_open
  expect not dish.at(259, 0).is_open and not dish.at(-259, 0).is_open
}

test "a drop lands where it's placed, if there's gel there, and its salt is all kept" {
  var dish = Dish(triangle, 1)
  dish.place_drop(:aurel, vec2(50, -20), 100)
  dish.place_drop(:cerule, vec2(150, 90), 100)
  expect dish.at(50, -20).puddle == [0, 100 * measure, 0, 0, 0]
  expect dish.at(50, 20).held(:aurel) == 0

  before = dish.totals()
  expect before[Int(Salt.cerule)] == 0
  for _ in 0..3 { dish.step() }
  expect dish.at(50, -20).puddle[Int(Salt.aurel)] < 100 * measure
  expect dish.totals() == before
}
