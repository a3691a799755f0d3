// What tweezers leave of the wires. They work on the wires' middle lines, so they can shorten a
// wire or part it, but never thin it.
import shading { Vec2, vec2 }
import ./gel { binding_width }
import ./shapes { Stroke, distance_to_path, distance_to_strokes, far }
import ./wires { Wire, brass_radius }

pub const tweezers_radius: F32 = 9

// They grip a wire where its whole width is inside their ring.
const grip_radius = tweezers_radius - brass_radius

// A gate should show this much gel, and a gap that shows under half of that looks closed.
const least_gate: F32 = 2

// All brass this near to what's gripped comes away with it. Even a graze then opens a whole gate.
const least_reach = brass_radius + least_gate / 2
const most_reach = least_reach + 5

// Lit, the gel's edge is bound in brass too, so no gel shows between it and an end that's this
// near.
const brass_by_edge = brass_radius + binding_width

// Near the gel's edge, an end is taken back in bites, each of which comes to a unit at most.
const bite_reach: F32 = 0.95
const most_bites = 40

// A wire is followed this far, to see whether it comes back to the edge.
const most_followed = 3 * most_bites

// Nothing farther than this from the tweezers' path looks any different afterward.
pub const range = grip_radius + most_reach + F32(most_bites) + 20

// `depth` says how far a place is inside the gel.
pub fn wires_left(wires: [Wire], path: [Vec2], depth: fn(Vec2) -> F32) -> List<Wire> {
  gripped = wires.flat_map(wire => {
    wire.middle.parts_where(place => grip_radius - distance_to_path(path, place))
  })

  // This comes first even where it takes a little too much, so that saved dishes stay the same.
  var (left, ends) = widened(wires, gripped, depth)

  // If the edge still hides a gate, each end loses what it would in open gel, and then what it
  // needs.
  if ends.any(end => is_hidden_by_edge(end, left, depth)) {
    (in_open_gel, first_ends) = widened(wires, gripped, _ => far)
    bites = first_ends.flat_map(end => bites_from(end, in_open_gel, depth))
    (left, ends) = clipped(in_open_gel, bites, bite_reach)
    ends.extend(first_ends.filter(end => distance_to_strokes(bites, end) > bite_reach))
  }

  // Wires are pinched shut wherever they look joined, unless that would be brass to the edge.
  for end in ends {
    for middle in slits_at(end, left, least_gate / 2) {
      if (depth(middle.from) > 0.1) == (depth(middle.to) > 0.1) {
        left.push(Wire { middle, origin: :pinch })
      }
    }
  }

  left
}

// At a corner, beside another wire or near the gel's edge, it may take more for the gate to show.
fn widened(wires: [Wire], gripped: [Stroke], depth: fn(Vec2) -> F32) -> (List<Wire>, List<Vec2>) {
  var reach = least_reach
  while reach < most_reach + 0.5 {
    (left, ends) = clipped(wires, gripped, reach)
    has_slit = ends.any(end => {
      not slits_at(end, left, least_gate).is_empty()
        or has_slit_to_edge(end, left, least_gate, depth)
    })

    if not has_slit { return (left, ends) }
    reach += 1
  }

  // Some wires run too close together for that. Those that touch are taken as one.
  clipped(wires, gripped, least_reach + brass_radius)
}

// The wires without all that's within reach of the gripped parts, and the ends that this leaves.
fn clipped(wires: [Wire], gripped: [Stroke], reach: F32) -> (List<Wire>, List<Vec2>) {
  left = wires.flat_map(wire => {
    parts = wire.middle.parts_where(place => distance_to_strokes(gripped, place) - reach)
    parts.map(middle => Wire { ..wire, middle })
  })

  ends = left.flat_map(wire => [wire.middle.from, wire.middle.to])
  (left, ends.filter(end => distance_to_strokes(gripped, end) < reach + 0.1))
}

// Strokes across each gap between a wire's end and other wires that salt might pass, but that shows
// less gel than `showing`.
fn slits_at(end: Vec2, wires: [Wire], showing: F32) -> List<Stroke> {
  near = wires_near(end, wires, showing)
  var slits = List<Stroke>()
  for wire in near {
    gap = Stroke { from: end, to: wire.nearest_to(end) }
    if not is_tight(gap.at(0.5), near) and not is_tight(gap.at(0.5), slits) { slits.push(gap) }
  }

  slits
}

fn wires_near(end: Vec2, wires: [Wire], showing: F32) -> List<Stroke> {
  wires
    .filter(wire => wire.middle.distance_to(end) < 2 * brass_radius + showing)
    .map(wire => wire.middle)
}

// A gap is tight if a wire runs through its middle, or nearly.
fn is_tight(middle: Vec2, wires: [Stroke]) -> Bool { distance_to_strokes(wires, middle) <= 0.75 }

// Whether an end that's this deep in the gel shows less than `showing` between it and the edge.
fn is_by_edge(depth: F32, showing: F32) -> Bool { 0 < depth < brass_by_edge + showing }

// Whether salt might pass there, too.
fn has_slit_to_edge(end: Vec2, wires: [Wire], showing: F32, depth: fn(Vec2) -> F32) -> Bool {
  if not is_by_edge(depth(end), showing) { return false }
  outward = vec2(depth(end - vec2(0.1, 0)), depth(end - vec2(0, 0.1))) - depth(end)
  on_edge = end + outward.normalize_or_zero() * depth(end)
  not is_tight(on_edge, wires_near(end, wires, least_gate))
}

// Whether the way between an end and the edge looks closed, though it's open or could be opened.
fn is_hidden_by_edge(end: Vec2, wires: [Wire], depth: fn(Vec2) -> F32) -> Bool {
  is_by_edge(depth(end), least_gate / 2)
    and (has_slit_to_edge(end, wires, least_gate / 2, depth)
      or not bites_from(end, wires, depth).is_empty())
}

// The places to bite, so as to take an end back along its wire until a gate shows between it and
// the edge. There are none if that can't be done, or if the wire only leads to the edge or a loose
// end.
fn bites_from(end: Vec2, wires: [Wire], depth: fn(Vec2) -> F32) -> List<Stroke> {
  if not is_by_edge(depth(end), least_gate) { return [] }
  var left = wires.filter(wire => wire.middle.distance_to(end) < F32(most_followed + 1))
  var hidden: List<Vec2> = [end], bites = List<Stroke>(), has_cleared = false
  var deepest = depth(end), bites_to_deepest = 0
  for count in 1..=most_followed {
    dots = hidden.map(place => Stroke { from: place, to: place })
    bites.extend(dots)
    (rest, ends) = clipped(left, dots, bite_reach)
    left = rest
    hidden = ends.filter(place => depth(place) < brass_by_edge + least_gate)
    has_cleared = has_cleared or hidden.size < ends.size
    shallowest = hidden.map(place => depth(place)).min()
      else return if has_cleared and count <= most_bites { bites } else { [] }

    // The wire has come back to the edge, as one does that cuts across a curve. Past its deepest
    // place there's only a dead end behind it, so the gate need go no farther.
    if shallowest < min(deepest - 1, 1) {
      return if deepest > depth(end) + 1 { bites[..bites_to_deepest] } else { [] }
    }

    if shallowest > deepest and count <= most_bites {
      (deepest, bites_to_deepest) = (shallowest, bites.size)
    }
  }

  []
}
