import math { pi }
import shading { random }
import ./helpers/dishes { line_of, line_tools }
import ./helpers/figures { depth_in, somewhere }

const square = vec2(200, 200)

// Adds up the angle that the outline turns through, as it's seen from the place.
fn is_wound_round(outline: [Vec2], place: Vec2) -> Bool {
  var angle: F32 = 0
  for k, corner in outline {
    (from, to) = (corner - place, outline[(k + 1) % outline.size] - place)
    angle += from.cross(to).atan2(from.dot(to))
  }

  angle.abs() > pi
}

// Places that lie close together, a hair to either side of each stroke.
fn places_beside(outline: [Vec2]) -> List<Vec2> {
  var found = List<Vec2>()
  for k, from in outline {
    span = outline[(k + 1) % outline.size] - from
    if span == Vec2.zero() { continue }
    aside = vec2(-span.y, span.x).normalize_or_zero() * 0.002
    for n in 0..1000 {
      found.extend([aside, -aside].map(offset => from + span * ((F32(n) + 0.37) / 1000) + offset))
    }
  }

  found
}

// Dips, rims and shadows all go by the depth. On a coarse grid, strokes often run along each other
// and meet at their ends.
test "however a loop crosses or retraces itself, a place's depth is how far it is to the gel's edge" {
  set_time_limit(5m)
  (seed, grid): (Int, F32) = (each(0..20), each(1, 70))
  outline = List.filled_by(
    9,
    k => (somewhere(seed * 100 + k, within: square) / grid).map(shading.round) * grid,
  )
  var form = Form()
  form.draw(:outline(outline))
  beside = places_beside(outline).map(place => (place, is_wound_round(outline, place)))
  for k in 10..40 {
    place = somewhere(seed * 100 + k, within: square)
    is_inside = is_wound_round(outline, place)
    var to_edge = far
    for (other, is_other_inside) in beside {
      if is_other_inside != is_inside { to_edge = min(to_edge, (other - place).length()) }
    }

    expect (form.at(place).depth - (if is_inside { to_edge } else { -to_edge })).abs() < 0.75
  }
}

test "after lines of any kinds, the gel is all that's in the last outline and clear of every cut" {
  set_time_limit(5m)
  seed = each(0..10) * 1000
  var form = Form(), outline = List<Vec2>(), cuts = List<List<Vec2>>()
  for turn in 0..12 {
    tool = line_tools[(random(seed + turn) * 4).to_int_clamped(0, 3)]
    path = List.filled_by(3, k => somewhere(seed + 100 + turn * 3 + k, within: square) * 1.5)
    form.draw(line_of(tool, path))
    if tool == :outline { outline = path }
    if tool == :knife { cuts.push(path) }
    for k in 500..800 {
      place = somewhere(seed + k, within: square)
      var depth = depth_in(outline, place)
      for cut in cuts { depth = min(depth, distance_to_path(cut, place) - 3.5) }
      expect (form.at(place).depth - depth).abs() < 0.75
    }
  }
}
