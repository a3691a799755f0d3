// What tweezers leave of the wires. They work on the wires' middle lines, so they can shorten a
// wire or part it, but never thin it.
import shading { Vec2 }
import ./gel { Gel, binding_width }
import ./shapes { Stroke, distance_to_path, distance_to_strokes }
import ./wires { Wire, brass_radius }

pub const tweezers_radius: F32 = 9

// A gate should show this much gel, and a gap that shows under half of that looks closed.
const least_gate: F32 = 2

// The tweezers take what they grip, and more until the gate shows between the wires. Then they take
// any end back from the gel's edge, and pinch shut what still looks joined.
pub fn wires_left(wires: [Wire], path: [Vec2], gel: Gel) -> List<Wire> {
  grasp = Grasp(wires, path)
  var gate = grasp.widened(grasp.gate(attempt: 0), narrow => narrow.has_slit())
  if gate.ends.any(end => is_near_edge(end, gel)) {
    gate = as_in_saved_dishes(grasp, copy gate, gel) else gate.taken_back(gel)
  }

  gate.pinched(gel)
}

// Beyond this distance from the tweezers' path, the ground isn't brought up to date. No brass is
// taken within `picture_margin` of there.
pub const range = grip_radius + most_reach + F32(most_bites) * longest_bite + picture_margin

// The picture shows nothing of a wire, not even its shadow, from more than 6 units away. This
// leaves plenty to spare.
const picture_margin: F32 = 20

// ## Opening a gate

// They grip a wire where its whole width is inside their ring.
const grip_radius = tweezers_radius - brass_radius

// All brass this near to what's gripped comes away with it. Even a graze then opens a whole gate.
const least_reach = brass_radius + least_gate / 2

// At a corner or beside another wire, it may take this many units more for the gate to show.
const most_widening = 5
const most_reach = least_reach + F32(most_widening)

// Some wires run too close together for that. Those that touch are then taken as one.
const crowded_reach = least_reach + brass_radius

// The tweezers try each of these in turn, and the last one has to do.
const reaches: List<F32> =
  List.filled_by(most_widening + 1, more => least_reach + F32(more)) + [crowded_reach]

// All of the wires, and the parts of them that the tweezers have gripped.
type Grasp { wires: [Wire], gripped: List<Stroke> }

// The wires that are left and their new ends, at this attempt among the `reaches`.
type Gate { wires: List<Wire>, ends: List<Vec2>, attempt: Size }

fn Grasp.new(wires: [Wire], path: [Vec2]) -> Grasp {
  gripped = wires.flat_map(wire => {
    wire.middle.parts_where(place => grip_radius - distance_to_path(path, place))
  })

  Grasp { wires, gripped }
}

fn Grasp.gate(self, attempt: Size) -> Gate {
  (wires, ends) = clipped(@wires, @gripped, reaches[attempt])
  Gate { wires, ends, attempt }
}

fn Grasp.widened(self, take gate: Gate, is_too_narrow: fn(Gate) -> Bool) -> Gate {
  while gate.attempt < reaches.size - 1 and is_too_narrow(gate) { gate = @gate(gate.attempt + 1) }
  gate
}

// `parts_where` only finds a wire's end to within half of this.
const end_slack: F32 = 0.1

// The wires without all that's within reach of these strokes, and the ends that this leaves.
fn clipped(wires: [Wire], taken: [Stroke], reach: F32) -> (List<Wire>, List<Vec2>) {
  left = wires.flat_map(wire => {
    parts = wire.middle.parts_where(place => distance_to_strokes(taken, place) - reach)
    parts.map(middle => Wire { ..wire, middle })
  })

  ends = left.flat_map(wire => [wire.middle.from, wire.middle.to])
  (left, ends.filter(end => distance_to_strokes(taken, end) < reach + end_slack))
}

// ## Slits between wires

fn Gate.has_slit(self) -> Bool {
  @ends.any(end => not slits_at(end, @wires, least_gate).is_empty())
}

// Strokes across each gap between a wire's end and other wires that salt might pass, but that shows
// less gel than `showing`.
fn slits_at(end: Vec2, wires: [Wire], showing: F32) -> List<Stroke> {
  near = wires_near(end, wires, showing)
  var slits = List<Stroke>()
  for wire in near {
    gap = Stroke { from: end, to: wire.nearest_to(end) }
    if not is_tight(gap.at(0.5), near) and not is_tight(gap.at(0.5), slits) { slits.push(gap) }
  }

  slits
}

fn wires_near(end: Vec2, wires: [Wire], showing: F32) -> List<Stroke> {
  wires
    .filter(wire => wire.middle.distance_to(end) < 2 * brass_radius + showing)
    .map(wire => wire.middle)
}

// A gap is tight if a wire runs through its middle, or nearly.
fn is_tight(middle: Vec2, wires: [Stroke]) -> Bool { distance_to_strokes(wires, middle) <= 0.75 }

// Wires are pinched shut wherever they look joined, unless that would be brass to the gel's edge.
fn Gate.pinched(take self, gel: Gel) -> List<Wire> {
  Gate { wires, ends, .. } = take self
  var left = wires
  for end in ends {
    for middle in slits_at(end, left, least_gate / 2) {
      if not meets_edge(middle, gel) { left.push(Wire { middle, origin: :pinch }) }
    }
  }

  left
}

// A join ends right on the edge, and rounding may put that a little inside the gel. So a place only
// counts as inside if it's deeper than this.
const edge_slack: F32 = 0.1

fn meets_edge(stroke: Stroke, gel: Gel) -> Bool {
  (gel.depth_at(stroke.from) > edge_slack) != (gel.depth_at(stroke.to) > edge_slack)
}

// ## Taking an end back from the gel's edge

// Lit, the edge is bound in brass too, so no gel shows between it and an end that's this near.
const brass_by_edge = brass_radius + binding_width

// A whole gate shows between the edge and an end that's this far in.
const clear_depth = brass_by_edge + least_gate

// A bite takes from 0.95 to 1 unit of wire, so 40 of them come to between 38 and 40.
const bite_reach: F32 = 0.95
const longest_bite: F32 = 1
const most_bites = 40

// A wire is followed for this many bites, to see whether it comes back to the edge.
const most_followed = 3 * most_bites

// A wire has to go in or out by more than this to count as leaving the edge, or as turning back.
const least_sway: F32 = 1

// One that has turned back meets the edge again when it's less than this far in.
const meeting_depth: F32 = 1

fn is_near_edge(end: Vec2, gel: Gel) -> Bool { 0 < gel.depth_at(end) < clear_depth }

fn Gate.taken_back(self, gel: Gel) -> Gate {
  bites = dots_at(@ends.flat_map(end => bites_from(end, @wires, gel)))
  (wires, new_ends) = clipped(@wires, bites, bite_reach)
  unbitten = @ends.filter(end => distance_to_strokes(bites, end) > bite_reach)
  Gate { wires, ends: new_ends + unbitten, attempt: @attempt }
}

// The ends that are still too near the edge after some bites, and the least of their depths. There
// are several where wires meet.
data Stage { ends: List<Vec2>, depth: F32 }

// Where a wire leads, if it's followed from an end that's near the edge.
type Course = inward | back_to_edge | beside_edge | dead_end

// The places to bite, so as to take an end back along its wire until a gate shows between it and
// the edge. There are none if that can't be done, or wouldn't help.
fn bites_from(end: Vec2, wires: [Wire], gel: Gel) -> List<Vec2> {
  if not is_near_edge(end, gel) { return [] }
  (stages, course) = followed(end, wires, gel)
  bite_count = match course {
    :inward => if stages.size <= most_bites { stages.size } else { 0 }

    // It cuts across a curve of the edge. Past its deepest place there's only a dead end behind it,
    // so the gate need go no farther.
    :back_to_edge => {
      best = deepest(stages)
      if stages[best].depth > stages[0].depth + least_sway { best } else { 0 }
    }

    :beside_edge | :dead_end => 0
  }

  stages[..bite_count].flat_map(stage => stage.ends)
}

// Tries one bite after another. The first stage is the end itself, and each bite leads to the next.
fn followed(end: Vec2, wires: [Wire], gel: Gel) -> (List<Stage>, Course) {
  var left =
    wires.filter(wire => wire.middle.distance_to(end) < F32(most_followed + 1) * longest_bite)
  var stages: List<Stage> = [Stage { ends: [end], depth: gel.depth_at(end) }]
  var has_led_inward = false
  for _ in 0..most_followed {
    (rest, ends) = clipped(left, dots_at(stages[stages.size - 1].ends), bite_reach)
    left = rest
    too_near = ends.filter(place => gel.depth_at(place) < clear_depth)
    has_led_inward = has_led_inward or too_near.size < ends.size
    depth = too_near.map(place => gel.depth_at(place)).min()
      else return (stages, if has_led_inward { :inward } else { :dead_end })
    if depth < min(stages[deepest(stages)].depth - least_sway, meeting_depth) {
      return (stages, :back_to_edge)
    }

    stages.push(Stage { ends: too_near, depth })
  }

  (stages, :beside_edge)
}

// How many bites it takes to reach the deepest stage that the tweezers may go to.
fn deepest(stages: [Stage]) -> Size {
  var best: Size = 0
  for k in 1..min(stages.size, most_bites + 1) {
    if stages[k].depth > stages[best].depth { best = k }
  }

  best
}

fn dots_at(places: [Vec2]) -> List<Stroke> {
  places.map(place => Stroke { from: place, to: place })
}

// ## Only for saved dishes
// A saved dish grows again from its moves. Tweezers once widened a gate near the edge as they do at
// a corner, by taking the same from every end. That can take a little too much, but they still do
// it wherever it leaves a gate that shows, so that those dishes stay the same.

// The gap between the edge and an end that's less than this far in looks closed.
const closed_depth = brass_by_edge + least_gate / 2

// Returns none if that way leaves a gap at the edge that looks closed, though it's open or could be
// opened.
fn as_in_saved_dishes(grasp: Grasp, take gate: Gate, gel: Gel) -> Gate? {
  even = grasp.widened(gate, narrow => {
    narrow.has_slit()
      or narrow.ends.any(
        end => is_near_edge(end, gel) and not is_wired_to_edge(end, narrow.wires, gel)
      )
  })

  for end in even.ends.filter(end => 0 < gel.depth_at(end) < closed_depth) {
    if not is_wired_to_edge(end, even.wires, gel) { return none }
    if not bites_from(end, even.wires, gel).is_empty() { return none }
  }

  even
}

// Whether a wire beside this end meets the edge where that's nearest, so that no salt passes there.
fn is_wired_to_edge(end: Vec2, wires: [Wire], gel: Gel) -> Bool {
  is_tight(gel.edge_nearest_to(end), wires_near(end, wires, least_gate))
}
