// Whole drags, made as a hand makes them.
import shading { Vec2, vec2 }
import ../dish { Mark }
import ../hand { Drag, Grip, Portion, Tool }
import ../history { History }

pub fn grip_of(tool: Tool) -> Grip {
  Grip { tool, portion: Portion { salt: :rubine, strength: 3 } }
}

// The move that a drag along this path comes to, if any. It reaches a place each minute.
pub fn drag_along(grip: Grip, path: [Vec2]) -> Drag? {
  var history = History()
  _ = history.record(:press(grip.tool, grip.touch(path[0], 0)))
  for k in 1..path.size { _ = history.record(:move_to(grip.touch(path[k], k))) }
  _ = history.record(:let_go(grip.touch(path[path.size - 1], path.size)))
  moves = history.moves()

  // Once it's let go, the tool does nothing more.
  stray = grip.touch(vec2(999, 999), 0)
  expect not history.record(:move_to(stray)) and not history.record(:let_go(stray))
  expect history.moves() == moves
  if moves is [:drag(made)] { made } else { none }
}

pub fn marks_along(grip: Grip, path: [Vec2], move: Int = 0) -> List<Mark> {
  (drag_along(grip, path) else return []).cues(move).map(cue => cue.mark)
}
