// What tweezers leave of the wires. They work on the wires' middle lines, so they can shorten a
// wire or part it, but never thin it.
import shading { Vec2, vec2 }
import ./form { binding_width, brass_radius, tweezers_radius }
import ./joins { Wire }
import ./shapes { Stroke, distance_to_path, distance_to_strokes }

// They grip a wire where its whole width is inside their ring.
const grip_radius = tweezers_radius - brass_radius

// A gate should show this much gel, and a gap that shows under half of that looks closed.
const least_gate: F32 = 2

// All brass this near to what's gripped comes away with it. Even a graze then opens a whole gate.
const least_reach = brass_radius + least_gate / 2
const most_reach = least_reach + 5

// Nothing farther than this from the tweezers' path looks any different afterward.
pub const range = grip_radius + most_reach + 20

// `depth` says how far a place is inside the gel.
pub fn wires_left(wires: [Wire], path: [Vec2], depth: fn(Vec2) -> F32) -> List<Wire> {
  gripped = wires.flat_map(wire => {
    wire.middle.parts_where(place => grip_radius - distance_to_path(path, place))
  })

  // At a corner, beside another wire or near the gel's edge, it may take more for the gate to show.
  var reach = least_reach
  while reach < most_reach + 0.5 {
    (left, ends) = clipped(wires, gripped, reach)
    if ends.all(end => slits_at(end, left, least_gate, depth).is_empty()) { return left }
    reach += 1
  }

  // Some wires run too close together for that. Those that touch are taken as one, and what's left
  // is pinched shut wherever it looks joined.
  var (left, ends) = clipped(wires, gripped, least_reach + brass_radius)
  for end in ends {
    left.extend(slits_at(end, left, least_gate / 2, depth).map(middle => Wire { middle }))
  }

  left
}

// The wires without all that's within reach of the gripped parts, and the ends that this leaves.
fn clipped(wires: [Wire], gripped: [Stroke], reach: F32) -> (List<Wire>, List<Vec2>) {
  left = wires.flat_map(wire => {
    parts = wire.middle.parts_where(place => distance_to_strokes(gripped, place) - reach)
    parts.map(middle => Wire { ..wire, middle })
  })

  ends = left.flat_map(wire => [wire.middle.from, wire.middle.to])
  (left, ends.filter(end => distance_to_strokes(gripped, end) < reach + 0.1))
}

// Strokes across each gap beside a wire's end that salt might pass, but that shows less gel than
// `showing`.
fn slits_at(end: Vec2, wires: [Wire], showing: F32, depth: fn(Vec2) -> F32) -> List<Stroke> {
  near = wires
    .filter(wire => wire.middle.distance_to(end) < 2 * brass_radius + showing)
    .map(wire => wire.middle)
  var gaps = near.map(wire => Stroke { from: end, to: wire.nearest_to(end) })
  if 0 < depth(end) < brass_radius + binding_width + showing {
    outward = vec2(depth(end - vec2(0.1, 0)), depth(end - vec2(0, 0.1))) - depth(end)
    gaps.push(Stroke { from: end, to: end + outward.normalize_or_zero() * (2 * depth(end)) })
  }

  // A gap is tight if a wire runs through its middle, or nearly.
  var slits = List<Stroke>()
  for gap in gaps {
    middle = gap.at(0.5)
    if min(distance_to_strokes(near, middle), distance_to_strokes(slits, middle)) > 0.75 {
      slits.push(gap)
    }
  }

  slits
}
