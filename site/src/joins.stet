// Where a wire's end is joined to, and the path that the join takes.
import shading { Vec2, vec2 }
import ./gel { Gel, knife_radius, sheet_corner }
import ./notches { Notch }
import ./shapes { hair, strokes_of }
import ./wires { Label, Wire }

const reach: F32 = 6

// A wire isn't joined to its own tail, which is all that it laid since it last came this near.
const tail_radius: F32 = 12

// The first touch of the tail that leads to this end. What that touch laid on its way in is out of
// the end's reach, so the tail can be made of whole pieces.
pub fn start_of_tail(trail: [Vec2], end: Vec2) -> Int {
  last_away = trail.find_last_where(place => (place - end).length() > tail_radius + hair)
  (last_away else return 0) + 1
}

// The path of the join from this end of a wire, if it makes one. Its own `tail` doesn't count.
pub fn path_from(end: Vec2, tail: Label, wires: [Wire], gel: Gel) -> List<Vec2>? {
  if gel.depth_at(end) <= 0 { return none }
  on_wires = wires.filter(wire => not wire.is_in(tail)).map(wire => wire.middle.nearest_to(end))
  var places = on_wires + edges_facing(end, gel)
  loop {
    target = try nearest(places, end)
    is_on_wire = on_wires.has(target)
    match notches.rim_at(target, gel) {
      :thin_crack if not is_on_wire => places.retain(place => place != target)
      :thin_crack | :off_rim => return [end, target]
      :edge(notch) => {
        run = notch.straight_run(gel)
        return [end] + if is_on_wire { run } else { sealed(end, run, notch, wires, gel) }
      }
    }
  }
}

// The nearest place on each part of the rim, each cut's bank and each side of the sheet. Some may
// be off the gel, but from a place that's on it, the nearest of them all is on its edge.
fn edges_facing(place: Vec2, gel: Gel) -> List<Vec2> {
  var found = gel.rim.map(stroke => stroke.nearest_to(place))
  for cut in gel.cuts {
    middle = cut.nearest_to(place)
    found.push(middle + (place - middle).normalize_or_zero() * knife_radius)
  }

  for corner in [-sheet_corner, sheet_corner] {
    found.extend([vec2(corner.x, place.y), vec2(place.x, corner.y)])
  }

  found
}

// The nearest of these places, if it's in reach. A tie goes to the left, or else up.
fn nearest(places: [Vec2], end: Vec2) -> Vec2? {
  in_reach = places.filter(place => (place - end).length() <= reach + hair)
  tied = least(in_reach, place => (place - end).length())
  least(tied, place => place.x).min_by(place => place.y)
}

fn least(places: [Vec2], measure: fn(Vec2) -> F32) -> List<Vec2> {
  lowest = places.map(place => measure(place)).min() else return []
  places.filter(place => measure(place) <= lowest + hair)
}

// Carries a join's `run` on along each way out of its notch, as far as salt would get by.
fn sealed(end: Vec2, take run: List<Vec2>, notch: Notch, wires: [Wire], gel: Gel) -> List<Vec2> {
  for way in notch.ways_out {
    brass = wires.map(wire => wire.middle) + strokes_of([end] + run[..])
    onward = notches.leaky_part(way, brass, gel)
    if onward.is_empty() { continue }

    // A join is one unbroken path, and each way starts where the run did. So it doubles back first.
    back_to_start = run[..run.size - 1].reversed()
    run.extend(back_to_start + onward)
  }

  run
}
