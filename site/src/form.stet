// The shape of a dish: its outline, and the wires that are pressed into it. They're kept as
// distances, so that their edges can be drawn more smoothly than the cells lie.
import gpu
import graphics { Grid }
import shading { Vec2, floor, mix, vec2 }
import ./gates
import ./joins
import ./lattice
import ./notches
import ./shapes {
  Stroke, depth_inside, distance_to_path, distance_to_strokes, far, rim_of, strokes_of,
}
import ./wires { Label, Origin, Wire, wire_radius }

// A polished dish has this much brass all along the gel's edge.
pub const binding_width: F32 = 2.4

pub const knife_radius: F32 = 3.5
pub const tweezers_radius: F32 = 9

// `depth` is how far a place is inside the gel, and `to_wire` how far from the middle of a wire.
pub data Ground { depth: F32, to_wire: F32 }
pub Ground is vector

pub fn Ground.is_open(self) -> Bool { @depth > 0 and @to_wire > wire_radius }

// What a line across the sheet can do. An outline replaces the last one, and leaves the cuts.
pub type Line =
  | outline(corners: List<Vec2>)
  | cut(path: List<Vec2>)
  | wire(path: List<Vec2>, origin: Origin)
  | tweezers(path: List<Vec2>)

// The GPU has the `ground`, and the CPU has the lines that it was worked out from.
pub type Form {
  ground: Grid<Ground>,
  outline: List<Vec2> = [],
  rim: List<Stroke> = [],
  cuts: List<Stroke> = [],
  pub readonly wires: List<Wire> = [],
}

pub fn Form.new() -> Form {
  Form { ground: Grid.filled(lattice.width, lattice.height, Ground { depth: -far, to_wire: far }) }
}

pub fn Form.draw(edit self, line: Line) {
  match line {
    :outline(corners) => @cut_out(corners)
    :cut(path) => @cut_along(path)
    :wire(path, origin) => @lay_wire(path, origin)
    :tweezers(path) => @open_gate(path)
  }
}

fn Form.cut_out(edit self, outline: [Vec2]) {
  (@outline, @rim) = (outline, rim_of(outline))
  (corners, rim, cuts) = (gpu.Buffer.of(outline), gpu.Buffer.of(@rim), gpu.Buffer.of(@cuts))
  @ground.update((x, y, edit ground) => {
    ground.depth = depth_in_gel(corners.items(), rim.items(), cuts.items(), middle_of(x, y))
  })
}

fn Form.cut_along(edit self, path: [Vec2]) {
  @cuts.extend(strokes_of(path))
  points = gpu.Buffer.of(path)
  @ground.update((x, y, edit ground) => {
    distance = distance_to_path(points.items(), middle_of(x, y))
    ground.depth = min(ground.depth, distance - knife_radius)
  })
}

fn Form.lay_wire(edit self, path: [Vec2], origin: Origin) {
  @wires.extend(strokes_of(path).map(middle => Wire { middle, origin }))
  points = gpu.Buffer.of(path)
  @ground.update((x, y, edit ground) => {
    ground.to_wire = min(ground.to_wire, distance_to_path(points.items(), middle_of(x, y)))
  })
}

fn Form.open_gate(edit self, path: [Vec2]) {
  @wires = gates.wires_left(@wires, path, place => @depth_at(place))
  (points, middles) = (gpu.Buffer.of(path), gpu.Buffer.of(@wires.map(wire => wire.middle)))
  @ground.update((x, y, edit ground) => {
    place = middle_of(x, y)
    if distance_to_path(points.items(), place) < gates.range {
      ground.to_wire = distance_to_strokes(middles.items(), place)
    }
  })
}

// The ground has one value for each square unit, which is for the middle of that.
fn middle_of(x: Int, y: Int) -> Vec2 { vec2(F32(x), F32(y)) + 0.5 - lattice.size / 2 }

// The path of the join from this end of a wire, if it makes one. Its own `tail` doesn't count.
pub fn Form.join_from(self, end: Vec2, tail: Label) -> List<Vec2>? {
  if @depth_at(end) <= 0 { return none }
  on_wires = @wires.filter(wire => not wire.is_in(tail)).map(wire => wire.middle.nearest_to(end))
  var places = on_wires + @edges_facing(end)
  loop {
    target = try joins.nearest(places, end)
    is_on_wire = on_wires.has(target)
    ways = notches.ways_out(target, @rim, place => @depth_at(place))

    // A crack that's nowhere wide enough to stop salt is no edge.
    if ways.is_empty() and not is_on_wire {
      places.retain(place => place != target)
      continue
    }

    var path: List<Vec2> = [end, target]
    straight = notches.straight_way_out(target, @rim, place => @depth_at(place))
    if straight is some(to) and notches.keeps_to(Stroke { from: target, to }, ways) {
      path.push(to)
    }

    return if is_on_wire { path } else { @sealed(path, ways) }
  }
}

// Runs a join on along each of the ways out of its notch, as far as salt would get by. Each leads
// from the join's second place, so the path doubles back to there first.
fn Form.sealed(self, take path: List<Vec2>, ways: [List<Vec2>]) -> List<Vec2> {
  for way in ways {
    wires = @wires.map(wire => wire.middle) + strokes_of(path)
    part = notches.leaky_part(way, wires, place => @depth_at(place))
    if not part.is_empty() { path.extend(path[1..].reversed()[1..] + part[1..]) }
  }

  path
}

fn Form.depth_at(self, place: Vec2) -> F32 { depth_in_gel(@outline, @rim, @cuts, place) }

// The nearest place on each part of the rim, each cut's bank and each side of the sheet. Some may
// be off the gel, but from a place that's on it, the nearest of them all is on its edge.
fn Form.edges_facing(self, place: Vec2) -> List<Vec2> {
  var found = @rim.map(stroke => stroke.nearest_to(place))
  for cut in @cuts {
    middle = cut.nearest_to(place)
    found.push(middle + (place - middle).normalize_or_zero() * knife_radius)
  }

  for corner in [-sheet_corner, sheet_corner] {
    found.extend([vec2(corner.x, place.y), vec2(place.x, corner.y)])
  }

  found
}

fn depth_in_gel(outline: [Vec2], rim: [Stroke], cuts: [Stroke], place: Vec2) -> F32 {
  uncut = min(depth_inside(outline, rim, place), depth_in_sheet(place))
  min(uncut, distance_to_strokes(cuts, place) - knife_radius)
}

// The gel stops short of the sheet's edge, where each row of cells runs on into the next.
const sheet_corner = lattice.size / 2 - 4

pub fn depth_in_sheet(place: Vec2) -> F32 {
  inside = sheet_corner - place.abs()
  min(inside.x, inside.y)
}

// Whether an outline has more than a sliver of the sheet inside it.
pub fn leaves_gel(outline: [Vec2]) -> Bool {
  rim = rim_of(outline)
  for y in 0..lattice.height by 4 {
    for x in 0..lattice.width by 4 {
      place = vec2(F32(x), F32(y)) - lattice.size / 2
      if depth_in_sheet(place) > 3 and depth_inside(outline, rim, place) > 3 { return true }
    }
  }

  false
}

pub fn Form.at(self, place: Vec2) -> Ground {
  ground = @ground.sample(lattice.uv_of(place), (a, b, t) => a + (b - a) * t)
  beyond_sheet = (place.abs() - lattice.size / 2).max(Vec2.zero()).length()
  Ground { ..ground, depth: ground.depth - beyond_sheet }
}

// What `Form.at` makes of a distance, which the ground only has for the middle of each square unit.
pub fn sampled(place: Vec2, distance: fn(Vec2) -> F32) -> F32 {
  corner = (place - 0.5).map(floor) + 0.5
  rows = [corner, corner + vec2(0, 1)].map(left => {
    mix(distance(left), distance(left + vec2(1, 0)), place.x - corner.x)
  })

  mix(rows[0], rows[1], place.y - corner.y)
}

// The direction that leads out of the gel.
pub fn Form.outward(self, place: Vec2) -> Vec2 {
  (across, down) = @slopes(place)
  vec2(-across.depth, -down.depth)
}

pub fn Form.away_from_wire(self, place: Vec2) -> Vec2 {
  (across, down) = @slopes(place)
  vec2(across.to_wire, down.to_wire)
}

fn Form.slopes(self, place: Vec2) -> (Ground, Ground) {
  across = @at(place + vec2(0.5, 0)) - @at(place - vec2(0.5, 0))
  down = @at(place + vec2(0, 0.5)) - @at(place - vec2(0, 0.5))
  (across, down)
}
