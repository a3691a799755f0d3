import ./hand { Tool }
import ./helpers/dishes { cell_of, line_of, line_tools, round_dish }

const triangle = [vec2(-200, -100), vec2(200, -100), vec2(0, 150)]

fn Dish.totals(self) -> List<Int> {
  Salt.all.map(salt => @cells.items().sum(cell => cell.held(salt)))
}

test "the gel is open inside its outline, and nowhere else" {
  dish = Dish(triangle, 1)
  expect cell_of(dish, vec2(150, -90)).is_open and cell_of(dish, vec2(0, 140)).is_open
  expect not cell_of(dish, vec2(150, 90)).is_open and not cell_of(dish, vec2(0, -103)).is_open
}

// In the list of cells, the end of one row is beside the start of the next.
test "an outline that's too large leaves the sheet's edges closed, so nothing seeps round" {
  dish = Dish(triangle.map(corner => corner * 50), 1)
  expect cell_of(dish, vec2(250, 0)).is_open
  expect not cell_of(dish, vec2(259, 0)).is_open and not cell_of(dish, vec2(-259, 0)).is_open
}

test "a drop lands where it's placed, if there's gel there, and its salt is all kept" {
  var dish = Dish(triangle, 1)
  dish.place_drop(:aurel, vec2(50, -20), 100)
  dish.place_drop(:cerule, vec2(150, 90), 100)
  expect cell_of(dish, vec2(50, -20)).puddle == [0, 100 * measure, 0, 0, 0]
  expect cell_of(dish, vec2(50, 20)).held(:aurel) == 0

  before = dish.totals()
  expect before[Int(Salt.cerule)] == 0
  for _ in 0..3 { dish.step() }
  expect cell_of(dish, vec2(50, -20)).puddle[Int(Salt.aurel)] < 100 * measure
  expect dish.totals() == before
}

test "a dip reaches the edge of the gel, and the edges of a cut, but not the middle" {
  var dish = Dish(triangle, 1)
  dish.apply(:line(:cut([vec2(-50, 0), vec2(50, 0)])))
  dish.apply(:dip(:rubine, 10))
  expect not cell_of(dish, vec2(0, 0)).is_open and cell_of(dish, vec2(0, 0)).held(:rubine) == 0
  expect cell_of(dish, vec2(0, -98)).held(:rubine) > measure
    and cell_of(dish, vec2(0, 6)).held(:rubine) > measure
  expect cell_of(dish, vec2(0, -50)).held(:rubine) == 0
}

test "a wire leaves no gap for salt to seep through, at any slant" {
  along = shading.direction(F32(each(0..12)) * 0.2618)
  var dish = Dish(triangle, 1)
  dish.apply(:line(:wire([along * -300, along * 300], :design)))
  cells = dish.cells.items()
  for k, cell in cells {
    if not cell.is_open { continue }
    for other in [k + 1, k + lattice.row, k + lattice.row + 1] {
      is_across = along.cross(place_of(k)) * along.cross(place_of(other)) <= 0
      expect not (is_across and cells[other].is_open)
    }
  }
}

test "tweezers open a gate in a wire" {
  var dish = Dish(triangle, 1)
  dish.apply(:line(:wire([vec2(-50, 0), vec2(50, 0)], :design)))
  dish.apply(:line(:tweezers([vec2(20, 3)])))
  expect cell_of(dish, vec2(20, 0)).is_open and not cell_of(dish, vec2(0, 0)).is_open
}

test "no line that's drawn through a band takes any salt or solid away" {
  var dish = Dish(triangle, 1)
  dish.apply(:drop(:cerule, vec2(0, 0), 100))
  dish.step()
  (totals, solid) = (dish.totals(), cell_of(dish, vec2(0, 0)).solid(:tidespar))
  expect solid > 0

  for tool in line_tools {
    dish.apply(:line(line_of(tool, [vec2(-50, 0), vec2(50, 0), vec2(0, 50)])))
    expect dish.totals() == totals and cell_of(dish, vec2(0, 0)).solid(:tidespar) == solid
  }
}

test "a new dish has about a measure of limpid in each cell, and nothing else" {
  dish = Dish(triangle, each(0, 7))
  for cell in dish.cells.items() {
    limpid = cell.dissolved[Int(Salt.limpid)]
    expect 8500 <= limpid <= 11_500
    expect cell == Cell { is_open: cell.is_open, dissolved: [0, 0, 0, 0, limpid] }
  }
}

test "a wider outline or the tweezers bring closed gel back just as it was, unless it was cut" {
  var dish = Dish(triangle, 1)
  dish.apply(:drop(:cerule, vec2(0, 0), 100))
  dish.step()
  before: List<Cell> = dish.cells.items()

  tool = each(Tool.outline, :knife, :wire)
  path: List<Vec2> = [vec2(-50, 0), vec2(50, 0), vec2(0, 50)]
  dish.apply(:line(line_of(tool, path)))
  closed: List<Cell> = dish.cells.items()
  expect closed.any(cell => not cell.is_open and cell.solid(:tidespar) > 0)

  dish.apply(if tool == :wire { :line(:tweezers(path)) } else { :line(:outline(triangle)) })
  expect dish.cells.items() == if tool == :knife { closed } else { before }
}

// Rings take thousands of steps, which is too many for a test to give the whole sheet. So this
// copies out a patch from the middle, which has to hold all of the open gel, and steps just that.
// It's here because only this module can write a dish's cells.
pub fn step_middle(edit dish: Dish, steps: Int, reach: Int = 72) {
  (side, middle) = (2 * reach + 1, lattice.cell_at(Vec2.zero()))
  sources =
    List.filled_by(side * side, k => middle + (k % side - reach) + (k / side - reach) * lattice.row)
  var patch = sources.map(source => dish.cells.items()[source])
  expect patch.count(cell => cell.is_open) == dish.cells.items().count(cell => cell.is_open)

  var next = copy patch
  for _ in 0..steps {
    seepage.step(patch, edit next, side)
    swap(edit patch, edit next)
  }

  dish.cells.edit_items((edit cells) => {
    for k, source in sources { cells[source] = patch[k] }
  })
}

test "stepping just the middle of a small dish gives the same cells as stepping all of it" {
  var patched = round_dish(60), stepped = round_dish(60)
  for mark in [Mark.dip(:aurel, 50), :drop(:rubine, vec2(30, -20), 400)] {
    patched.apply(mark)
    stepped.apply(mark)
  }

  step_middle(edit patched, 5)
  for _ in 0..5 { stepped.step() }
  expect patched.cells.items() == stepped.cells.items()
}
