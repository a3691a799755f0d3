// Strokes and outlines, and how far a place is from them.
import shading { Vec2, saturate }

// This is farther than anything on the sheet.
pub const far: F32 = 1000

pub data Stroke { from: Vec2, to: Vec2 }

pub fn Stroke.distance_to(self, place: Vec2) -> F32 {
  (span, offset) = (@to - @from, place - @from)
  along = saturate(offset.dot(span) / max(span.length_squared(), 0.0001))
  (offset - span * along).length()
}

// How far a place is from a line through these points. A single point is a dot.
pub fn distance_to_path(path: [Vec2], place: Vec2) -> F32 {
  var nearest = far
  var from = path.first() else return far
  for to in path {
    nearest = min(nearest, Stroke { from, to }.distance_to(place))
    from = to
  }

  nearest
}

// How far inside a closed outline a place is, which is negative outside it. A hand-drawn loop often
// overlaps itself, so whatever it winds round at all counts as inside.
pub fn depth_inside(outline: [Vec2], place: Vec2) -> F32 {
  var nearest = far, turns: F32 = 0
  var from = outline.last() else return -far
  for to in outline {
    nearest = min(nearest, Stroke { from, to }.distance_to(place))
    side = (to - from).cross(place - from)
    if from.y <= place.y < to.y and side > 0 { turns += 1 }
    if to.y <= place.y < from.y and side < 0 { turns -= 1 }
    from = to
  }

  if turns == 0 { -nearest } else { nearest }
}

// Points along a curve, as t goes from 0.0 to 1.0.
pub fn trace_curve(strokes: Size, curve: fn(F32) -> Vec2) -> List<Vec2> {
  List.filled_by(strokes + 1, k => curve(F32(k) / F32(strokes)))
}
