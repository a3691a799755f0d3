// Where a notch in the gel's edge is narrower than a cell, salt crosses it. So a join that meets a
// notch runs on along it, until no salt can get by.
import shading { Vec2, vec2 }
import ./gel { Gel }
import ./lattice { CellIndex, cell_at, place_of, row, sampled }
import ./shapes { Stroke, distance_to_path, distance_to_strokes, strokes_of }
import ./wires { wire_radius }

// A crack that's this wide stops salt, however it lies among the cells.
const tight_width: F32 = 1.2

// A notch ends where it has opened out to this width.
const mouth_width: F32 = 12

// A join goes straight to the nearest part of the rim where a place one unit outside it is this far
// from all gel, if that's within `longest_straight`.
const least_clearance: F32 = 0.7
const longest_straight: F32 = 12

// A way runs along one side of its notch, and this takes in all of a narrow one.
const way_radius: F32 = 2

// A place that was found on the rim may be this far from it, by rounding.
const off_by_rounding: F32 = 0.01

// Places on the rim that are this near count as one, so strokes meet there.
const touching: F32 = 0.1

// The GPU may round a distance differently by this much.
const slack: F32 = 0.01

// What a join finds at the place that it runs to. A wire, a cut's bank and the sheet's side are
// usually `off_rim`. A `thin_crack` is nowhere wide enough to stop salt, so it's no edge.
pub type Rim = off_rim | thin_crack | edge(Notch)

// The ways along the rim from `start` to the notch's mouths, with the shortest first. Each begins
// at `start`. Where the rim is smooth, a mouth is only a step away.
pub type Notch { start: Vec2, pub readonly ways_out: List<List<Vec2>> }

pub fn rim_at(place: Vec2, gel: Gel) -> Rim {
  if not gel.rim.any(stroke => is_on(stroke, place)) { return :off_rim }
  ways_out = ways_from(place, gel)
  if ways_out.is_empty() { :thin_crack } else { :edge(Notch { start: place, ways_out }) }
}

fn is_on(stroke: Stroke, place: Vec2) -> Bool { stroke.distance_to(place) <= off_by_rounding }

// A way along the rim, in steps of a unit at most. Its first `wide_size` places end with the last
// one where the notch stops salt.
data Trail { places: List<Vec2>, wide_size: Size = 0, is_out: Bool = false }

// A crack that has no mouth is followed as far as it has wide parts.
fn ways_from(start: Vec2, gel: Gel) -> List<List<Vec2>> {
  var unwalked = gel.rim.flat_map(stroke => {
    if not is_on(stroke, start) { return List.filled(1, stroke) }
    [Stroke { from: start, to: stroke.from }, Stroke { from: start, to: stroke.to }]
  })

  var trails: List<Trail> = [Trail { places: [start] }], ended = List<Trail>()
  while not trails.is_empty() {
    trail = trails.remove(0)
    end = trail.places[trail.places.size - 1]
    onward = if trail.is_out {
      []
    } else {
      unwalked.filter_map(stroke => leading_from(stroke, end))
    }

    if onward.is_empty() {
      ended.push(trail)
    } else {
      unwalked.retain(stroke => leading_from(stroke, end) is none)
      trails.extend(onward.map(stroke => trail.followed(stroke, gel)))
    }
  }

  if ended.any(trail => trail.is_out) { ended.retain(trail => trail.is_out) }
  ended
    .filter(trail => trail.wide_size > 0)
    .sorted_by(trail => trail.wide_size)
    .map(trail => trail.places[..trail.wide_size].list())
}

// The stroke as it leads away from this place, if it has an end there.
fn leading_from(stroke: Stroke, place: Vec2) -> Stroke? {
  if (stroke.from - place).length() < touching { return stroke }
  if (stroke.to - place).length() < touching {
    Stroke { from: stroke.to, to: stroke.from }
  } else {
    none
  }
}

// A cut or the sheet's side is a mouth too.
fn Trail.followed(self, stroke: Stroke, gel: Gel) -> Trail {
  var trail = self
  steps = (stroke.to - stroke.from).length().to_int_clamped(0, 100_000) + 1
  for step in 1..=steps {
    place = stroke.at(F32(step) / F32(steps))
    trail.places.push(place)
    trail.is_out =
      gel.depth_at(place) < -tight_width / 2 or is_as_wide(mouth_width, stroke, place, gel)
    if trail.is_out or is_as_wide(tight_width, stroke, place, gel) {
      trail.wide_size = trail.places.size
    }

    if trail.is_out { break }
  }

  trail
}

// Whether a disk this wide fits beside a place on the rim, clear of the gel but for its very edge.
fn is_as_wide(width: F32, stroke: Stroke, place: Vec2, gel: Gel) -> Bool {
  clearance(stroke, place, width / 2, gel) > width * 0.49
}

// How far it is to the gel, from this far outside a place on the rim.
fn clearance(stroke: Stroke, place: Vec2, outside: F32, gel: Gel) -> F32 {
  span = stroke.to - stroke.from
  aside = vec2(-span.y, span.x).normalize_or_zero() * outside
  -min(gel.depth_at(place + aside), gel.depth_at(place - aside))
}

// The start of a join's run along the notch. Most notches are wide a few units from their tips, and
// one straight piece of wire gets there. Saved dishes have that even where they'd be tight without.
pub fn Notch.straight_run(self, gel: Gel) -> List<Vec2> {
  to = nearest_wide_place(@start, gel) else return [@start]
  if @holds(Stroke { from: @start, to }) { [@start, to] } else { [@start] }
}

// There's none if the notch is already wide at this place.
fn nearest_wide_place(place: Vec2, gel: Gel) -> Vec2? {
  wide = gel.rim.filter(stroke => stroke.distance_to(place) < longest_straight).flat_map(stroke => {
    stroke.parts_where(at => {
      min(clearance(stroke, at, 1, gel) - least_clearance, longest_straight - (at - place).length())
    })
  })

  way_out = try wide.map(part => part.nearest_to(place)).min_by(at => (at - place).length())
  if (way_out - place).length() > touching { way_out } else { none }
}

// Whether a straight piece stays in the notch. The nearest wide part of the rim may be round a
// bend, or on another edge.
fn Notch.holds(self, piece: Stroke) -> Bool {
  followed = @ways_out.flat_map(way => strokes_of(way))
  piece.parts_where(place => distance_to_strokes(followed, place) - way_radius).is_empty()
}

// The places on a way out, after its start, up to where closed cells carry on to its end. There are
// none if they do so all along. They're found as the GPU finds them, so a join that's tight gets no
// more wire.
pub fn leaky_part(way: [Vec2], wires: [Stroke], gel: Gel) -> List<Vec2> {
  var wall = Set<Int>(), seen = Set<Int>(), waiting = beside(cell_at(way[way.size - 1]))
  while waiting.pop() is some(k) {
    if seen.has(k) { continue }
    seen.add(k)
    place = place_of(CellIndex.of(k) else continue)
    if distance_to_path(way, place) > way_radius { continue }
    if sampled(place, at => gel.depth_at(at)) < -slack
        or sampled(place, at => distance_to_strokes(wires, at)) < wire_radius - slack {
      wall.add(k)
      waiting.extend(beside(k))
    }
  }

  // A wire always closes the cell that's at its end.
  last = way.find_where(place => beside(cell_at(place)).any(k => wall.has(k))) else way.size - 1
  way[1..last + 1]
}

fn beside(k: Int) -> List<Int> { [k - 1, k + 1, k - row, k + row, k - row - 1, k + row + 1] }
