import shading { vec2 }
import ./helpers/figures { depth_in }

const square: List<Vec2> = [vec2(0, 0), vec2(8, 0), vec2(8, 8), vec2(0, 8)]

test "an outline has the same inside whichever way round it's drawn, and however often" {
  outline = [square, square.reversed(), square + square][each(0..3)]
  expect depth_in(outline, vec2(3, 4)) == 3
  expect depth_in(outline, vec2(-2, 4)) == -2
  expect depth_in(outline, vec2(11, 12)) == -5
}

expect depth_in([], vec2(0, 0)) < 0
expect depth_in([vec2(3, 4)], vec2(0, 0)) == -far
