// Places, paths and outlines that several tests use.
import math { tau }
import shading { Vec2, direction, random, round, vec2 }
import ../shapes { depth_inside, rim_of, trace_curve }

pub const whole_sheet = [vec2(-900, -900), vec2(900, -900), vec2(900, 900), vec2(-900, 900)]

pub const down_the_middle = [vec2(0, -200), vec2(0, 200)]

// A random place in a rectangle round the middle, which is most of the sheet unless it's given.
pub fn somewhere(seed: Int, within: Vec2 = vec2(440, 320)) -> Vec2 {
  (vec2(random(seed), random(seed + 1000)) - 0.5) * within
}

// The same figure, turned and moved a little at random.
pub fn placed(places: [Vec2], seed: Int) -> List<Vec2> {
  places.map(place => place.rotate(direction(random(seed) * tau)) + somewhere(seed + 1) / 10)
}

// It ends where it began.
pub fn circle(radius: F32, sides: Size = 24) -> List<Vec2> {
  trace_curve(sides, t => direction(t * tau) * radius)
}

// It runs through the corners and the middles of the sides.
pub fn rectangle(length: F32, width: F32, degrees: F32 = 0) -> List<Vec2> {
  halves: List<(F32, F32)> = [(0, 0), (1, 0), (2, 0), (2, 1), (2, 2), (1, 2), (0, 2), (0, 1)]
  turn = direction(degrees * tau / 360)
  halves.map(((x, y)) => (vec2(x * length, y * width) / 2).rotate(turn))
}

// A freehand circle that runs past its start and misses it, which leaves a notch near (100, 5).
pub fn overshot_circle(degrees: Size, last_radius: F32) -> List<Vec2> {
  trace_curve(degrees / 5, t => {
    (direction(t * F32(degrees) * tau / 360) * shading.mix(100, last_radius, t)).map(round)
  })
}

pub fn depth_in(outline: [Vec2], place: Vec2) -> F32 {
  depth_inside(outline, rim_of(outline), place)
}
