import math { pi, tau }
import shading { direction, random }

// Adds up the angle that the outline turns through, as it's seen from the place.
fn is_wound_round(outline: [Vec2], place: Vec2) -> Bool {
  var angle: F32 = 0
  for k, corner in outline {
    (from, to) = (corner - place, outline[(k + 1) % outline.size] - place)
    angle += from.cross(to).atan2(from.dot(to))
  }

  angle.abs() > pi
}

// Whether a circle round the place has some part on the other side of the gel's edge.
fn meets_edge(outline: [Vec2], place: Vec2, radius: F32) -> Bool {
  is_inside = is_wound_round(outline, place)
  List
    .filled_by(2000, k => place + direction((F32(k) + 0.3) * tau / 2000) * radius)
    .any(other => is_wound_round(outline, other) != is_inside)
}

fn somewhere(seed: Int) -> Vec2 { (vec2(random(seed), random(seed + 100_000)) - 0.5) * 200 }

// Dips, rims and shadows all go by the depth. On a coarse grid, strokes often run along each other
// and meet at their ends.
test "however a loop crosses or retraces itself, a place's depth is how far it is to the gel's edge" {
  set_time_limit(5m)
  (seed, grid): (Int, F32) = (each(0..20), each(1, 70))
  outline = List.filled_by(9, k => (somewhere(seed * 100 + k) / grid).map(shading.round) * grid)
  var form = Form()
  form.draw(:outline, outline)
  for k in 10..40 {
    place = somewhere(seed * 100 + k)
    depth = form.at(place).depth
    if depth.abs() > 1 {
      expect (depth > 0) == is_wound_round(outline, place)
      expect not meets_edge(outline, place, depth.abs() - 0.75)
    }

    expect meets_edge(outline, place, depth.abs() + 0.75)
      or meets_edge(outline, place, depth.abs() + 2)
  }
}
