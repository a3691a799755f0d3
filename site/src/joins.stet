// Where a wire's end is joined to.
import shading { Vec2 }
import ./shapes { Stroke, hair }

const reach: F32 = 6

// A wire isn't joined to its own tail, which is all that it laid since it last came this near.
const tail_radius: F32 = 12

// Which of the person's moves laid a piece of wire, and at which touch.
pub data Label { move: Int, touch: Int }

// A straight piece of wire. It has no label if a design laid it, or the tweezers pinched it shut.
pub data Wire { middle: Stroke, label: Label? = none }

// Whether it was laid by the same move as `tail`, at that touch or a later one.
pub fn Wire.is_in(self, tail: Label) -> Bool {
  @label is some(label) and label.move == tail.move and label.touch >= tail.touch
}

// The first touch of the tail that leads to this end. What that touch laid on its way in is out of
// the end's reach, so the tail can be made of whole pieces.
pub fn start_of_tail(trail: [Vec2], end: Vec2) -> Int {
  last_away = trail.find_last_where(place => (place - end).length() > tail_radius + hair)
  (last_away else return 0) + 1
}

// The nearest of these places, if it's in reach. A tie goes to the left, or else up.
pub fn nearest(places: [Vec2], end: Vec2) -> Vec2? {
  in_reach = places.filter(place => (place - end).length() <= reach + hair)
  tied = least(in_reach, place => (place - end).length())
  least(tied, place => place.x).min_by(place => place.y)
}

fn least(places: [Vec2], measure: fn(Vec2) -> F32) -> List<Vec2> {
  lowest = places.map(place => measure(place)).min() else return []
  places.filter(place => measure(place) <= lowest + hair)
}
