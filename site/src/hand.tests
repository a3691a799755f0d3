import math
import shading { vec2 }
import ./shapes { depth }

fn drag(tool: Tool, path: [Vec2]) -> List<Mark> {
  grip = Grip { tool, salt: :aurel, measures: 7 }
  var hand = Hand()
  var marks: List<Mark?> = [hand.press(path[0], grip)]
  for place in path[1..] { marks.push(hand.move(place, grip)) }
  marks.push(hand.release(grip))

  // Once it's lifted, the hand does nothing more.
  expect hand.move(vec2(999, 999), grip) is none and hand.release(grip) is none
  marks.filter_map(mark => mark)
}

test "a dragged dropper spaces its drops" {
  marks = drag(:dropper, [vec2(0, 0), vec2(30, 0), vec2(50, 0), vec2(80, 0)])
  expect marks == [:drop(:aurel, vec2(0, 0), 7), :drop(:aurel, vec2(50, 0), 7)]
}

test "a wire runs without a break from the press to the release" {
  (start, middle, end) = (vec2(0, 0), vec2(90, 0), vec2(91, 0))
  expect drag(:wire, [start, vec2(1, 0), middle, end])
    == [:line(:wire, [start, start]), :line(:wire, [start, middle]), :line(:wire, [middle, end])]
}

test "an outline is cut when it's let go" {
  marks = drag(:outline, [vec2(0, 0), vec2(80, 0), vec2(80, 80), vec2(0, 80)])
  [:line(:outline, outline)] = marks else panic("there should be one outline")
  expect depth(outline, vec2(40, 40)) > 30 and depth(outline, vec2(90, 40)) < 0
}

test "a click or a straight line isn't an outline, so a slip doesn't clear the dish" {
  expect drag(:outline, [vec2(5, 5)]).is_empty()
  expect drag(:outline, [vec2(0, 0), vec2(100, 108), vec2(200, 200)]).is_empty()
}

test "a long strip is an outline, even if it's begun at its tip" {
  strip = shapes.trace_curve(100, t => shading.direction(t * math.tau) * vec2(200, 22))
  expect drag(:outline, strip).size == 1
}

test "a bent line that's retraced, or a loop beside the sheet, doesn't clear the dish" {
  expect drag(:outline, [vec2(0, 0), vec2(100, 0), vec2(100, 100), vec2(100, 0)]).is_empty()
  expect drag(:outline, [vec2(262, 0), vec2(305, 0), vec2(305, 80), vec2(262, 80)]).is_empty()
}
