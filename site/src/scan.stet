// Pictures of what's in the cells, from which the dish can be drawn smoothly at any size.
import gpu
import graphics { Frame, Output, Texture }
import shading { Rgba, Vec2, floor, rgba, smoothstep, transparent, vec2 }
import ./cell { Cell, most_seeds }
import ./lattice
import ./salts { Amount, Salt, Solid, measure }

pub type Scan { solids: Texture, dyes: Texture, others: Texture }

// What's at one place, in measures. `solids` and `dyes` have a channel for each kind. `growth` is
// how busily solid is forming.
pub data Contents { solids: Rgba, slope: Vec2, dyes: Rgba, limpid: F32, puddle: F32, growth: F32 }

pub fn Contents.dye(self) -> F32 { sum(@dyes) }

pub fn Contents.thickness(self) -> F32 { sum(@solids) }

// From 0.0 in clear gel to 1.0 in a band. The scan blurs a thick band's edge outward, so the
// steeper the slope is, the more solid it takes.
pub fn Contents.cover(self) -> F32 { smoothstep(0.03, 0.5, @thickness() - @slope.length() * 0.55) }

// `pixel_size` is the screen's, in the dish's units. There's no use in a scan that's finer than
// that.
pub fn Scan.new(edit frame: Frame, cells: gpu.Buffer<Cell>, pixel_size: F32) -> Scan {
  size = lattice.size / max(pixel_size, 0.9)
  (width, height) = (size.x.to_int_clamped(1, 1024), size.y.to_int_clamped(1, 1024))
  formats = [graphics.Format.rgba16_float; 3]
  layers = frame.render_to_textures(width, height, formats, (edit pass) => {
    pass.fill_with_output(:replace, pixel => blend_cells(cells.items(), lattice.place_at(pixel.uv)))
  })

  Scan { solids: layers[0], dyes: layers[1], others: layers[2] }
}

// The average of the nine cells around a place, in which the nearest count most.
fn blend_cells(cells: [Cell], place: Vec2) -> Output {
  var solids = transparent, dyes = transparent, others = transparent
  var total: F32 = 0.00001
  for n in 0..9 {
    k = lattice.cell_at(place + vec2(F32(n % 3 - 1), F32(n / 3 - 1) * lattice.row_height))
    cell = cells.get(k) else continue
    weight = smoothstep(1.45, 0.1, (lattice.place_of(k) - place).length())
    solids += solids_in(cell) * weight
    dyes += dyes_in(cell) * weight
    others += others_in(cell) * weight
    total += weight
  }

  Output { color: solids / total, second: dyes / total, third: others / total }
}

fn measures(amount: Amount) -> F32 { F32(amount) / F32(measure) }

// A solid is weighed by the limpid in it, so that all four are about as thick.
fn thickness(cell: Cell, solid: Solid) -> F32 {
  measures(cell.solid(solid)) * F32(solid.limpid_parts)
}

fn solids_in(cell: Cell) -> Rgba {
  rgba(
    thickness(cell, :emberstone),
    thickness(cell, :honeyglass),
    thickness(cell, :tidespar),
    thickness(cell, :fernite),
  )
}

fn dyes_among(amounts: [Amount; 5]) -> Rgba {
  rgba(measures(amounts[0]), measures(amounts[1]), measures(amounts[2]), measures(amounts[3]))
}

// A puddle tints the gel too, so that a drop has its color before any has soaked in.
fn dyes_in(cell: Cell) -> Rgba { dyes_among(cell.dissolved) + dyes_among(cell.puddle) * 0.02 }

fn others_in(cell: Cell) -> Rgba {
  limpid = measures(cell.dissolved[Int(Salt.limpid)])
  puddle = sum(dyes_among(cell.puddle)) + measures(cell.puddle[Int(Salt.limpid)])
  growth = min(sum(dyes_among(cell.dissolved)), limpid) * F32(cell.seeds) / F32(most_seeds)
  rgba(limpid, puddle, growth, 0)
}

pub fn sum(channels: Rgba) -> F32 { channels.r + channels.g + channels.b + channels.a }

pub fn Scan.at(self, place: Vec2) -> Contents {
  uv = lattice.uv_of(place)
  others = @others.sample(uv)
  Contents {
    solids: sample_smoothly(@solids, uv),
    slope: @slope_at(place),
    dyes: @dyes.sample(uv),
    limpid: others.r,
    puddle: others.g,
    growth: others.b,
  }
}

// How quickly the solid thickens to the right, and downward.
fn Scan.slope_at(self, place: Vec2) -> Vec2 {
  vec2(
    @thickness_at(place + vec2(0.8, 0)) - @thickness_at(place - vec2(0.8, 0)),
    @thickness_at(place + vec2(0, 0.8)) - @thickness_at(place - vec2(0, 0.8)),
  ) / 1.6
}

fn Scan.thickness_at(self, place: Vec2) -> F32 { sum(@solids.sample(lattice.uv_of(place))) }

pub fn Scan.puddle_at(self, place: Vec2) -> F32 { @others.sample(lattice.uv_of(place)).g }

// A cubic B-spline from four samples. A single one would show the texture's pixels on a large
// screen.
fn sample_smoothly(texture: Texture, uv: Vec2) -> Rgba {
  size = vec2(F32(texture.width), F32(texture.height))
  (left, right, rightward) = spline_taps(uv.x * size.x)
  (top, bottom, downward) = spline_taps(uv.y * size.y)
  upper =
    texture.sample(vec2(left, top) / size).mix(texture.sample(vec2(right, top) / size), rightward)
  lower = texture.sample(vec2(left, bottom) / size)
    .mix(texture.sample(vec2(right, bottom) / size), rightward)
  upper.mix(lower, downward)
}

// Two places to sample along one axis, and the weight of the second.
fn spline_taps(x: F32) -> (F32, F32, F32) {
  pixel = floor(x - 0.5)
  t = x - 0.5 - pixel
  (second, fourth) = ((4 - 6 * t * t + 3 * t * t * t) / 6, t * t * t / 6)
  first_two = (1 - t).powi(3) / 6 + second
  (pixel - 0.5 + second / first_two, pixel + 1.5 + fourth / (1 - first_two), 1 - first_two)
}
