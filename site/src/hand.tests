import math
import shading { vec2 }
import ./shapes { depth }

fn drag(tool: Tool, path: [Vec2]) -> List<Mark> {
  grip = Grip { tool, salt: :aurel, measures: 7 }
  var hand = Hand()
  var marks: List<Mark?> = [hand.press(path[0], grip)]
  for place in path[1..] { marks.push(hand.move(place, grip)) }
  marks.push(hand.release(grip))

  // Once it's lifted, the hand does nothing more.
  expect hand.move(vec2(999, 999), grip) is none and hand.release(grip) is none
  marks.filter_map(mark => mark)
}

test "a dragged dropper spaces its drops" {
  marks = drag(:dropper, [vec2(0, 0), vec2(30, 0), vec2(50, 0), vec2(80, 0)])
  expect marks == [:drop(:aurel, vec2(0, 0), 7), :drop(:aurel, vec2(50, 0), 7)]
}

test "a wire runs without a break from the press to the release" {
  (start, middle, end) = (vec2(0, 0), vec2(90, 0), vec2(91, 0))
  expect drag(:wire, [start, vec2(1, 0), middle, end])
    == [:line(:wire, [start, start]), :line(:wire, [start, middle]), :line(:wire, [middle, end])]
}

test "an outline is cut when it's let go" {
  marks = drag(:outline, [vec2(0, 0), vec2(80, 0), vec2(80, 80), vec2(0, 80)])
  [:line(:outline, outline)] = marks else panic("there should be one outline")
  expect depth(outline, vec2(40, 40)) > 30 and depth(outline, vec2(90, 40)) < 0
}

test "a click or a straight line isn't an outline, so a slip doesn't clear the dish" {
  expect drag(:outline, [vec2(5, 5)]).is_empty()
  expect drag(:outline, [vec2(0, 0), vec2(100, 108), vec2(200, 200)]).is_empty()
}

test "a long strip is an outline, even if it's begun at its tip" {
  strip = shapes.trace_curve(100, t => shading.direction(t * math.tau) * vec2(200, 22))
  expect drag(:outline, strip).size == 1
}

test "a bent line that's retraced, or a loop beside the sheet, doesn't clear the dish" {
  expect drag(:outline, [vec2(0, 0), vec2(100, 0), vec2(100, 100), vec2(100, 0)]).is_empty()
  expect drag(:outline, [vec2(262, 0), vec2(305, 0), vec2(305, 80), vec2(262, 80)]).is_empty()
}

test "a loop 30 wide is an outline and one 20 wide is a slip, however it lies and wherever it's begun" (
  length: u8,
  slant: u8,
  start: u8,
  is_wide: Bool,
) {
  radii = vec2(30 + F32(length) / 2, if is_wide { 15 } else { 10 })
  path = shapes.trace_curve(200, t => {
    (shading.direction((t + F32(start) / 256) * math.tau) * radii).rotate(
      shading.direction(F32(slant))
    )
  })

  expect drag(:outline, path).size == if is_wide { 1 } else { 0 }
}

test "whatever is drawn, on the sheet or off it, an outline leaves some gel" {
  set_time_limit(5m)
  seed = each(0..40)
  corners = List.filled_by(3, k => {
    (vec2(shading.random(seed * 9 + k), shading.random(seed * 9 + k + 4)) - 0.5) * 100
      + shading.direction(F32(seed)) * vec2(300, 240)
  })

  for mark in drag(
    :outline,
    if each(true, false) { corners } else { corners + corners.reversed() },
  ) {
    :line(:outline, outline) = mark else panic("it should be an outline")
    expect dish.Dish(outline, 1).cells.items().any(cell => cell.is_open)
  }
}
