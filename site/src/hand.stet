// The tools, and how a hand's presses and drags with them become marks on the dish.
import shading { Vec2 }
import ./dish { Mark }
import ./form { knife_radius, tweezers_radius }
import ./salts { Salt }
import ./wetting { drop_radius }

// A dragged tool acts again each time that it has moved `stride`. `reach` is the size of its
// cursor.
pub table Tool | title: Str | stride: F32 | reach: F32 {
  dropper      | "Dropper"  | 45          | drop_radius
  wire         | "Wire"     | 3           | 2
  tweezers     | "Tweezers" | 3           | tweezers_radius
  knife        | "Knife"    | 3           | knife_radius
  outline      | "Outline"  | 5           | 2
}

// What the hand is holding. `measures` is how much the dropper gives.
pub data Grip { tool: Tool, salt: Salt, measures: F32 }

// An outline that's narrower than this was a slip, and would leave almost no gel.
const least_outline = 25

// `trail` has the places where the tool has acted since it was pressed, and is otherwise empty.
pub type Hand { pub readonly place: Vec2? = none, pub readonly trail: List<Vec2> = [] }

pub fn Hand.new() -> Hand { Hand {} }

pub fn Hand.is_down(self) -> Bool { not @trail.is_empty() }

pub fn Hand.press(edit self, place: Vec2, grip: Grip) -> Mark? {
  self = Hand { place, trail: [place] }
  grip.mark(from: place, to: place)
}

pub fn Hand.move(edit self, place: Vec2, grip: Grip) -> Mark? {
  @place = place
  last = try @trail.last()
  if (place - last).length() < grip.tool.stride { return none }
  @trail.push(place)
  grip.mark(from: last, to: place)
}

pub fn Hand.release(edit self, grip: Grip) -> Mark? {
  trail = replace(edit @trail, [])
  (last, place) = (try trail.last(), try @place)
  match grip.tool {
    :dropper => none
    :outline => Mark.line(:outline, try outline_from(trail))
    else => grip.mark(from: last, to: place)
  }
}

fn Grip.mark(self, from: Vec2, to: Vec2) -> Mark? {
  match @tool {
    :dropper => Mark.drop(@salt, to, @measures)
    :wire => Mark.line(:wire, [from, to])
    :tweezers => Mark.line(:lift_wire, [from, to])
    :knife => Mark.line(:cut, [from, to])
    :outline => none
  }
}

fn outline_from(trail: [Vec2]) -> List<Vec2>? {
  if breadth(trail) < least_outline { return none }
  outline = rounded(rounded(trail))
  if form.leaves_gel(outline) { outline } else { none }
}

// How wide a trail is, across the line between its two tips.
fn breadth(trail: [Vec2]) -> F32 {
  tip = farthest(trail, from: trail.first() else return 0)
  along = (farthest(trail, from: tip) - tip).normalize_or_zero()
  var left: F32 = 0, right: F32 = 0
  for place in trail {
    left = min(left, along.cross(place - tip))
    right = max(right, along.cross(place - tip))
  }

  right - left
}

fn farthest(trail: [Vec2], from: Vec2) -> Vec2 {
  var found = from
  for place in trail {
    if (place - from).length() > (found - from).length() { found = place }
  }

  found
}

// Cuts each corner off a loop, to take the shake out of it.
fn rounded(corners: [Vec2]) -> List<Vec2> {
  var smoother = List<Vec2>()
  for k, corner in corners {
    next = corners[(k + 1) % corners.size]
    smoother.extend([corner.mix(next, 0.25), corner.mix(next, 0.75)])
  }

  smoother
}
