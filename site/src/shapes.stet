// Strokes and outlines, and how far a place is from them.
import shading { Vec2, saturate, vec2 }

// This is farther than anything on the sheet.
pub const far: F32 = 1000

// Lengths that differ by less than this are the same but for rounding. The keys often put a place
// just at a limit, or just halfway between two wires.
pub const hair: F32 = 0.001

pub data Stroke { from: Vec2, to: Vec2 }

pub fn Stroke.distance_to(self, place: Vec2) -> F32 {
  (span, offset) = (@to - @from, place - @from)
  along = saturate(offset.dot(span) / max(span.length_squared(), 0.0001))
  (offset - span * along).length()
}

pub fn Stroke.nearest_to(self, place: Vec2) -> Vec2 {
  span = @to - @from
  @from + span * saturate((place - @from).dot(span) / max(span.length_squared(), 0.0001))
}

// The parts of the stroke where `margin` is positive, to within a twentieth of a unit. It has to
// change no faster than a distance does.
pub fn Stroke.parts_where(self, margin: fn(Vec2) -> F32) -> List<Stroke> {
  length = (@to - @from).length()
  var parts = List<Stroke>(), start: Vec2? = none, along: F32 = 0
  loop {
    is_last = along >= length
    place = if is_last { @to } else { @at(along / length) }
    room = margin(place)
    if room > 0 and start is none { start = place }
    if room <= 0 or is_last {
      if start.take() is some(from) { parts.push(Stroke { from, to: place }) }
    }

    if is_last { return parts }
    along += max(room.abs(), 0.05)
  }
}

// How far a place is from a line through these points. A single point is a dot.
pub fn distance_to_path(path: [Vec2], place: Vec2) -> F32 {
  var nearest = far
  var from = path.first() else return far
  for to in path {
    nearest = min(nearest, Stroke { from, to }.distance_to(place))
    from = to
  }

  nearest
}

// The same line as strokes, of which the first is a dot.
pub fn strokes_of(path: [Vec2]) -> List<Stroke> {
  List.filled_by(path.size, k => Stroke { from: path[max(k - 1, 0)], to: path[k] })
}

pub fn distance_to_strokes(strokes: [Stroke], place: Vec2) -> F32 {
  var nearest = far
  for stroke in strokes { nearest = min(nearest, stroke.distance_to(place)) }
  nearest
}

// A hand-drawn loop often overlaps itself, so whatever it winds round at all counts as inside.
fn is_inside(outline: [Vec2], place: Vec2) -> Bool {
  var turns: F32 = 0
  var from = outline.last() else return false
  for to in outline {
    side = (to - from).cross(place - from)
    if from.y <= place.y < to.y and side > 0 { turns += 1 }
    if to.y <= place.y < from.y and side < 0 { turns -= 1 }
    from = to
  }

  turns != 0
}

// The parts of a closed outline that have its inside on just one side. Where it overlaps itself,
// the rest runs through the middle of the gel.
pub fn rim_of(outline: [Vec2]) -> List<Stroke> {
  strokes = List.filled_by(outline.size, k => Stroke {
    from: outline[k],
    to: outline[(k + 1) % outline.size],
  })

  strokes.flat_map(stroke => stroke.split_by(strokes)).filter(part => {
    (middle, span) = (part.at(0.5), part.to - part.from)
    aside = vec2(-span.y, span.x).normalize_or_zero() * 0.01
    is_inside(outline, middle + aside) != is_inside(outline, middle - aside)
  })
}

pub fn Stroke.at(self, along: F32) -> Vec2 { @from.mix(@to, along) }

// The stroke in parts, which end wherever another crosses or touches it.
fn Stroke.split_by(self, others: [Stroke]) -> List<Stroke> {
  span = @to - @from
  var ends: List<F32> = [0, 1]
  for other in others {
    (before, after) = (span.cross(other.from - @from), span.cross(other.to - @from))
    if before * after > 0 or before == after { continue }
    along = (other.at(before / (before - after)) - @from).dot(span) / span.length_squared()
    if 0.0001 < along < 0.9999 { ends.push(along) }
  }

  ends.sort_with((a, b) => a < b)
  List.filled_by(ends.size - 1, k => Stroke { from: @at(ends[k]), to: @at(ends[k + 1]) })
}

// How far inside a closed outline a place is, which is negative outside it. `rim` is its `rim_of`.
pub fn depth_inside(outline: [Vec2], rim: [Stroke], place: Vec2) -> F32 {
  nearest = distance_to_strokes(rim, place)
  if is_inside(outline, place) { nearest } else { -nearest }
}

// The least distance between two parallel lines that have all of these places between them. One of
// those lines always runs along a side of the places' convex hull.
pub fn width_of(places: [Vec2]) -> F32 {
  var sorted: List<Vec2> = places
  sorted.sort_with((a, b) => a.x < b.x or (a.x == b.x and a.y < b.y))
  hull = half_hull(sorted) + half_hull(sorted.reversed())
  widths = strokes_of(hull).filter(side => side.from != side.to).map(side => {
    along = (side.to - side.from).normalize_or_zero()
    heights = hull.map(corner => along.cross(corner - side.from))
    (heights.max() else 0) - (heights.min() else 0)
  })

  widths.min() else 0
}

// The corners on one side of the convex hull, from the first of these places to the last.
fn half_hull(sorted: [Vec2]) -> List<Vec2> {
  var corners = List<Vec2>()
  for place in sorted {
    while corners is [.., before, last] and (last - before).cross(place - before) <= 0 {
      _ = corners.pop()
    }

    corners.push(place)
  }

  corners
}

// Points along a curve, as t goes from 0.0 to 1.0.
pub fn trace_curve(strokes: Size, curve: fn(F32) -> Vec2) -> List<Vec2> {
  List.filled_by(strokes + 1, k => curve(F32(k) / F32(strokes)))
}
