// Where the gel is: inside its outline, on the sheet, and clear of every cut.
import shading { Vec2, vec2 }
import ./lattice
import ./shapes { Stroke, depth_inside, distance_to_strokes, rim_of, strokes_of }

pub const knife_radius: F32 = 3.5

// A polished dish has this much brass all along the gel's edge.
pub const binding_width: F32 = 2.4

// The gel stops short of the sheet's edge, where each row of cells runs on into the next.
pub const sheet_corner = lattice.size / 2 - 4

// The `rim` is the part of the outline that has gel on just one side.
pub type Gel {
  pub readonly outline: List<Vec2> = [],
  pub readonly rim: List<Stroke> = [],
  pub readonly cuts: List<Stroke> = [],
}

pub fn Gel.new() -> Gel { Gel {} }

// An outline replaces the last one, and leaves the cuts.
pub fn Gel.cut_out(edit self, outline: [Vec2]) { (@outline, @rim) = (outline, rim_of(outline)) }

pub fn Gel.cut_along(edit self, path: [Vec2]) { @cuts.extend(strokes_of(path)) }

// How far a place is inside the gel, which is negative outside it.
pub fn Gel.depth_at(self, place: Vec2) -> F32 { depth_in_gel(@outline, @rim, @cuts, place) }

// The same for a shader, which has the lists in buffers.
pub fn depth_in_gel(outline: [Vec2], rim: [Stroke], cuts: [Stroke], place: Vec2) -> F32 {
  uncut = min(depth_inside(outline, rim, place), depth_in_sheet(place))
  min(uncut, distance_to_strokes(cuts, place) - knife_radius)
}

// From a place on the gel, the edge lies the way that the depth falls fastest.
pub fn Gel.edge_nearest_to(self, place: Vec2) -> Vec2 {
  depth = @depth_at(place)
  outward = vec2(@depth_at(place - vec2(0.1, 0)), @depth_at(place - vec2(0, 0.1))) - depth
  place + outward.normalize_or_zero() * depth
}

pub fn depth_in_sheet(place: Vec2) -> F32 {
  inside = sheet_corner - place.abs()
  min(inside.x, inside.y)
}

// Whether an outline has more than a sliver of the sheet inside it.
pub fn leaves_gel(outline: [Vec2]) -> Bool {
  rim = rim_of(outline)
  for y in 0..lattice.height by 4 {
    for x in 0..lattice.width by 4 {
      place = vec2(F32(x), F32(y)) - lattice.size / 2
      if depth_in_sheet(place) > 3 and depth_inside(outline, rim, place) > 3 { return true }
    }
  }

  false
}
