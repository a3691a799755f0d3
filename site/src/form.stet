// The shape of a dish: its outline, and the wires that are pressed into it. They're kept as
// distances, so that their edges can be drawn more smoothly than the cells lie.
import gpu
import graphics { Grid }
import shading { Vec2, vec2 }
import ./gates
import ./gel { Gel, depth_in_gel, knife_radius }
import ./lattice { middle_of_square }
import ./shapes { distance_to_path, distance_to_strokes, far, strokes_of }
import ./wires { Origin, Wire, wire_radius }

// `depth` is how far a place is inside the gel, and `to_wire` how far from the middle of a wire.
pub data Ground { depth: F32, to_wire: F32 }
pub Ground is vector

pub fn Ground.is_open(self) -> Bool { @depth > 0 and @to_wire > wire_radius }

// What a line across the sheet can do.
pub type Line =
  | outline(corners: List<Vec2>)
  | cut(path: List<Vec2>)
  | wire(path: List<Vec2>, origin: Origin)
  | tweezers(path: List<Vec2>)

// The GPU has the `ground`, and the CPU has the lines that it was worked out from.
pub type Form {
  ground: Grid<Ground>,
  pub readonly gel: Gel = Gel(),
  pub readonly wires: List<Wire> = [],
}

pub fn Form.new() -> Form {
  Form { ground: Grid.filled(lattice.width, lattice.height, Ground { depth: -far, to_wire: far }) }
}

pub fn Form.draw(edit self, line: Line) {
  match line {
    :outline(corners) => @cut_out(corners)
    :cut(path) => @cut_along(path)
    :wire(path, origin) => @lay_wire(path, origin)
    :tweezers(path) => @open_gate(path)
  }
}

fn Form.cut_out(edit self, outline: [Vec2]) {
  @gel.cut_out(outline)
  (corners, rim, cuts) = (gpu.Buffer.of(outline), gpu.Buffer.of(@gel.rim), gpu.Buffer.of(@gel.cuts))
  @ground.update((x, y, edit ground) => {
    ground.depth = depth_in_gel(corners.items(), rim.items(), cuts.items(), middle_of_square(x, y))
  })
}

fn Form.cut_along(edit self, path: [Vec2]) {
  @gel.cut_along(path)
  points = gpu.Buffer.of(path)
  @ground.update((x, y, edit ground) => {
    distance = distance_to_path(points.items(), middle_of_square(x, y))
    ground.depth = min(ground.depth, distance - knife_radius)
  })
}

fn Form.lay_wire(edit self, path: [Vec2], origin: Origin) {
  @wires.extend(strokes_of(path).map(middle => Wire { middle, origin }))
  points = gpu.Buffer.of(path)
  @ground.update((x, y, edit ground) => {
    ground.to_wire = min(ground.to_wire, distance_to_path(points.items(), middle_of_square(x, y)))
  })
}

fn Form.open_gate(edit self, path: [Vec2]) {
  @wires = gates.wires_left(@wires, path, @gel)
  (points, middles) = (gpu.Buffer.of(path), gpu.Buffer.of(@wires.map(wire => wire.middle)))
  @ground.update((x, y, edit ground) => {
    place = middle_of_square(x, y)
    if distance_to_path(points.items(), place) < gates.range {
      ground.to_wire = distance_to_strokes(middles.items(), place)
    }
  })
}

pub fn Form.at(self, place: Vec2) -> Ground {
  ground = @ground.sample(lattice.uv_of(place), (a, b, t) => a + (b - a) * t)
  beyond_sheet = (place.abs() - lattice.size / 2).max(Vec2.zero()).length()
  Ground { ..ground, depth: ground.depth - beyond_sheet }
}

// The direction that leads out of the gel.
pub fn Form.outward(self, place: Vec2) -> Vec2 {
  (across, down) = @slopes(place)
  vec2(-across.depth, -down.depth)
}

pub fn Form.away_from_wire(self, place: Vec2) -> Vec2 {
  (across, down) = @slopes(place)
  vec2(across.to_wire, down.to_wire)
}

fn Form.slopes(self, place: Vec2) -> (Ground, Ground) {
  across = @at(place + vec2(0.5, 0)) - @at(place - vec2(0.5, 0))
  down = @at(place + vec2(0, 0.5)) - @at(place - vec2(0, 0.5))
  (across, down)
}
