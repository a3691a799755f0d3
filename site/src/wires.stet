// The wires in a dish, which are kept as straight pieces.
import ./shapes { Stroke }

// A wire is well over a cell wide, so that no two neighbors lie on opposite sides of it.
pub const wire_radius: F32 = 1.2

// It's drawn a little wider than the cells that it closes, to hide their ragged edge.
pub const brass_radius = wire_radius + 0.4

// Which of the person's moves laid a piece of wire, and at which touch.
pub data Label { move: Int, touch: Int }

// The person's wires have labels, so that a join can tell a wire's own tail from the rest. A
// `pinch` is laid by the tweezers.
pub type Origin = design | person(Label) | pinch

pub data Wire { middle: Stroke, origin: Origin }

// Whether it was laid by the same move as `tail`, at that touch or a later one.
pub fn Wire.is_in(self, tail: Label) -> Bool {
  @origin is :person(label) and label.move == tail.move and label.touch >= tail.touch
}
