// Whole drags, made as a hand makes them.
import shading { Vec2, vec2 }
import ../dish { Mark }
import ../hand { Drag, Grip, Hand, Portion, Tool }

pub fn grip_of(tool: Tool) -> Grip {
  Grip { tool, portion: Portion { salt: :rubine, strength: 3 } }
}

// The move that a drag along this path comes to, if any. It reaches a place each minute.
pub fn drag_along(grip: Grip, path: [Vec2]) -> Drag? {
  var hand = Hand()
  _ = hand.press(path[0], grip, 0)
  for k in 1..path.size { _ = hand.move(path[k], grip, k) }
  made = hand.release(grip, path.size)

  // Once it's lifted, the hand does nothing more.
  expect hand.move(vec2(999, 999), grip, 0) is none and hand.release(grip, 0) is none
  made
}

pub fn marks_along(grip: Grip, path: [Vec2], move: Int = 0) -> List<Mark> {
  (drag_along(grip, path) else return []).cues(move).map(cue => cue.mark)
}
