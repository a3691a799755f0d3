import math
import shading { vec2 }
import ./dish { Mark }
import ./shapes
import ./helpers/drags { drag_along, grip_of, marks_along }
import ./helpers/figures { depth_in, rectangle }

fn marks_of(tool: Tool, path: [Vec2]) -> List<Mark> { marks_along(grip_of(tool), path) }

test "a dragged dropper spaces its drops" {
  marks = marks_of(:dropper, [vec2(0, 0), vec2(30, 0), vec2(50, 0), vec2(80, 0)])
  expect marks == [:drop(:rubine, vec2(0, 0), 1600), :drop(:rubine, vec2(50, 0), 1600)]
}

test "a wire runs without a break from the press to the release, and joins at each" {
  (start, middle, end) = (vec2(0, 0), vec2(90, 0), vec2(91, 0))
  expect marks_of(:wire, [start, vec2(1, 0), middle, end]) == [
    :line(:wire([start, start], :person(Label { move: 0, touch: 0 }))),
    :join(start, Label { move: 0, touch: 0 }),
    :line(:wire([start, middle], :person(Label { move: 0, touch: 1 }))),
    :line(:wire([middle, end], :person(Label { move: 0, touch: 2 }))),
    :join(end, Label { move: 0, touch: 1 }),
  ]
}

test "an outline is cut when it's let go" {
  marks = marks_of(:outline, [vec2(0, 0), vec2(80, 0), vec2(80, 80), vec2(0, 80)])
  [:line(:outline(outline))] = marks else panic("there should be one outline")
  expect depth_in(outline, vec2(40, 40)) > 30 and depth_in(outline, vec2(90, 40)) < 0
}

test "a click or a straight line isn't an outline, so a slip doesn't clear the dish" {
  expect marks_of(:outline, [vec2(5, 5)]).is_empty()
  expect marks_of(:outline, [vec2(0, 0), vec2(100, 108), vec2(200, 200)]).is_empty()
}

test "a long strip is an outline, even if it's begun at its tip" {
  strip = shapes.trace_curve(100, t => shading.direction(t * math.tau) * vec2(200, 22))
  expect marks_of(:outline, strip).size == 1
}

test "a bent line that's retraced, or a loop beside the sheet, doesn't clear the dish" {
  expect marks_of(:outline, [vec2(0, 0), vec2(100, 0), vec2(100, 100), vec2(100, 0)]).is_empty()
  expect marks_of(:outline, [vec2(262, 0), vec2(305, 0), vec2(305, 80), vec2(262, 80)]).is_empty()
}

test "a loop 30 wide is an outline and one 20 wide is a slip, however it lies and wherever it's begun" (
  length: u8,
  slant: u8,
  start: u8,
  is_wide: Bool,
) {
  radii = vec2(30 + F32(length) / 2, if is_wide { 15 } else { 10 })
  path = shapes.trace_curve(200, t => {
    (shading.direction((t + F32(start) / 256) * math.tau) * radii).rotate(
      shading.direction(F32(slant))
    )
  })

  expect marks_of(:outline, path).size == if is_wide { 1 } else { 0 }
}

test "whatever is drawn, on the sheet or off it, an outline leaves some gel" {
  set_time_limit(5m)
  seed = each(0..40)
  corners = List.filled_by(3, k => {
    (vec2(shading.random(seed * 9 + k), shading.random(seed * 9 + k + 4)) - 0.5) * 100
      + shading.direction(F32(seed)) * vec2(300, 240)
  })

  for mark in marks_of(
    :outline,
    if each(true, false) { corners } else { corners + corners.reversed() },
  ) {
    :line(:outline(outline)) = mark else panic("it should be an outline")
    expect dish.Dish(outline, 1).cells.items().any(cell => cell.is_open)
  }
}

test "each part of a drag keeps its own minute, and an outline is cut when it's lifted" {
  (tool, minutes): (Tool, List<Int>) = each(
    (Tool.dropper, [0, 2, 3]),
    (Tool.knife, [0, 2, 3, 4]),
    (Tool.wire, [0, 0, 2, 3, 4, 4]),
    (Tool.outline, [4]),
  )
  made = drag_along(grip_of(tool), [vec2(0, 0), vec2(1, 0), vec2(80, 0), vec2(80, 80)])
    else panic("it should be a move")
  expect made.cues(0).map(cue => cue.minute) == minutes
  expect made.pressed() == 0 and made.lifted == 4
}

test "a rectangle is an outline only if its shorter side is at least 25, however it's turned" {
  (length, width): (F32, F32) =
    each((60, 14), (60, 24), (20, 20), (24, 24), (25, 25), (60, 25), (26, 26), (60, 26))
  expect marks_of(:outline, rectangle(length, width, degrees: each(0, 30))).is_empty()
    == (width < 25)
}

// The slow way: tries a pair of parallel lines at each twentieth of a degree.
fn least_span(places: [Vec2]) -> F32 {
  spans = List.filled_by(3600, k => {
    heights = places.map(place => place.dot(shading.direction(F32(k) * math.pi / 3600)))
    (heights.max() else 0) - (heights.min() else 0)
  })

  spans.min() else 0
}

test "a loop of any shape is an outline just if no two parallel lines under 25 apart hold it" {
  set_time_limit(5m)
  seed = each(0..60) * 100
  (count, turn) = (3 + seed / 100 % 9, shading.direction(shading.random(seed) * math.tau))
  radii = vec2(30 + shading.random(seed + 1) * 60, 30)
  shape = List.filled_by(count, k => {
    angle = (F32(k) + shading.random(seed + 10 + k) * 0.4) * math.tau / F32(count)
    (shading.direction(angle) * radii * (1 - shading.random(seed + 30 + k) * 0.3)).rotate(turn)
  })

  for width in [F32(24.9), 25.1] {
    path = shape.map(place => place * (width / least_span(shape)))
    expect marks_of(:outline, path + [path[0]]).is_empty() == (width < 25)
  }
}
