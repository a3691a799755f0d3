// Where the cells are. Places are measured from the middle of the sheet of gel, with y running
// down, and neighboring cells are one unit apart.
import shading { Vec2, floor, mix, round, vec2 }

pub const width = 520
pub const height = 400
pub const size = vec2(F32(width), F32(height))

pub const row = width
const rows = 462
pub const row_height = 0.8660254

pub const cell_count = rows * row + rows / 2

pub type CellIndex = Int where 0 <= it < cell_count

// A row takes up 2 * row + 1 half units. That's odd, so each row is half a unit out from the last.
pub fn place_of(k: Size) -> Vec2 {
  halves = u32.wrap(k) *% 2
  vec2(F32(halves % (2 * row + 1)) / 2, F32(halves / (2 * row + 1)) * row_height) - size / 2
}

// The nearest cell of the nearest row.
pub fn cell_at(place: Vec2) -> CellIndex {
  from_corner = place + size / 2
  k = round(from_corner.y / row_height) * (F32(row) + 0.5) + from_corner.x
  round(k).to_int_clamped(0, cell_count - 1)
}

// A picture of the whole sheet runs from (0, 0) to (1, 1).
pub fn uv_of(place: Vec2) -> Vec2 { place / size + 0.5 }

pub fn place_at(uv: Vec2) -> Vec2 { (uv - 0.5) * size }

// A form's ground has one value for each square unit of the sheet, which is for the middle of that.
pub fn middle_of_square(x: Int, y: Int) -> Vec2 { vec2(F32(x), F32(y)) + 0.5 - size / 2 }

// What `Form.at` makes of a distance, by blending it between the middles of the nearest squares.
pub fn sampled(place: Vec2, distance: fn(Vec2) -> F32) -> F32 {
  corner = (place - 0.5).map(floor) + 0.5
  across = [corner, corner + vec2(0, 1)].map(left => {
    mix(distance(left), distance(left + vec2(1, 0)), place.x - corner.x)
  })

  mix(across[0], across[1], place.y - corner.y)
}
