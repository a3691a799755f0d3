// Where a wire's end is joined to.
import shading { Vec2 }
import ./shapes { hair }

const reach: F32 = 6

// A wire isn't joined to its own tail, which is all that it laid since it last came this near.
const tail_radius: F32 = 12

// The first touch of the tail that leads to this end. What that touch laid on its way in is out of
// the end's reach, so the tail can be made of whole pieces.
pub fn start_of_tail(trail: [Vec2], end: Vec2) -> Int {
  last_away = trail.find_last_where(place => (place - end).length() > tail_radius + hair)
  (last_away else return 0) + 1
}

// The nearest of these places, if it's in reach. A tie goes to the left, or else up.
pub fn nearest(places: [Vec2], end: Vec2) -> Vec2? {
  in_reach = places.filter(place => (place - end).length() <= reach + hair)
  tied = least(in_reach, place => (place - end).length())
  least(tied, place => place.x).min_by(place => place.y)
}

fn least(places: [Vec2], measure: fn(Vec2) -> F32) -> List<Vec2> {
  lowest = places.map(place => measure(place)).min() else return []
  places.filter(place => measure(place) <= lowest + hair)
}
