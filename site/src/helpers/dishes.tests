// Dishes that a test works on directly, without the page, and what it can ask about them.
import shading { Vec2 }
import ../cell { Cell }
import ../dish { Dish }
import ../form { Form, Line }
import ../hand { Tool }
import ../lattice
import ../patterns { Pattern }
import ../seepage { Row }
import ../shapes { Stroke }
import ./drags { grip_of, marks_along }
import ./figures { circle }

pub fn blank_gel() -> Dish { Dish(Pattern.blank.design(1).outline, 1) }

pub fn round_dish(radius: F32) -> Dish { Dish(circle(radius), 1) }

// Drags a tool along this path, and lets it go.
pub fn use_tool(edit dish: Dish, tool: Tool, path: [Vec2]) {
  for mark in marks_along(grip_of(tool), path, move: next_move(dish.form)) { dish.apply(mark) }
}

pub const line_tools = [Tool.outline, :knife, :wire, :tweezers]

// A tool's line as it's given, with no join, no stride and no rounding.
pub fn line_of(tool: Tool, path: [Vec2]) -> Line {
  match tool {
    :outline => :outline(path)
    :knife => :cut(path)
    :wire => :wire(path, :design)
    :tweezers => :tweezers(path)
    :dropper => panic("the dropper draws no line")
  }
}

// A number that none of the wires has for its move.
pub fn next_move(form: Form) -> Int {
  moves = form.wires.map(wire => if wire.origin is :person(label) { label.move } else { 0 })
  (moves.max() else 0) + 1
}

// ## Cells

pub fn cell_of(dish: Dish, place: Vec2) -> Cell { dish.cells.items()[lattice.cell_at(place)] }

pub fn has_solid(cell: Cell) -> Bool { cell.solids != [0, 0, 0, 0] }

// The cells that pass a test, in groups that touch one another and no other group.
pub fn pieces(cells: [Cell], row: Row, belongs: fn(Cell) -> Bool) -> List<List<Size>> {
  var is_left = cells.map(cell => belongs(cell)), found = List<List<Size>>()
  for first in 0..cells.size {
    if not is_left[first] { continue }
    var piece = List<Size>(), waiting: List<Int> = [first]
    while waiting.pop() is some(k) {
      if is_left.get(k) != true { continue }
      is_left[k] = false
      piece.push(k)
      waiting.extend([k - 1, k + 1, k - row, k + row, k - row - 1, k + row + 1])
    }

    found.push(piece)
  }

  found
}

// Whether a path of open gel leads from one place to the other.
pub fn can_seep(dish: Dish, from: Vec2, to: Vec2) -> Bool {
  (start, end) = (lattice.cell_at(from), lattice.cell_at(to))
  expect dish.cells.items()[start].is_open and dish.cells.items()[end].is_open
  pieces(dish.cells.items(), lattice.row, cell => cell.is_open)
    .any(piece => piece.has(start) and piece.has(end))
}

// ## Wires

// The picture has brass this far to each side of a wire's middle.
pub const brass: F32 = 1.6

pub fn has_brass(dish: Dish, place: Vec2, within: F32 = brass) -> Bool {
  dish.form.at(place).to_wire < within
}

pub fn middles_of(form: Form) -> List<Stroke> { form.wires.map(wire => wire.middle) }

pub fn length_of_wire(dish: Dish) -> F32 {
  var length: F32 = 0
  for piece in middles_of(dish.form) { length += (piece.to - piece.from).length() }
  length
}
