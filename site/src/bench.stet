// The dish as it lies on the bench, wet and lit from above.
import shading {
  Rgb, Vec2, Vec3, exp, fract, gray, noise, rgb, saturate, smoothstep, sqrt, vec2, vec3, white,
}
import ./form { Form }
import ./pigments
import ./scan { Contents, Scan }
import ./wires { brass_radius }

const toward_lamp = vec2(-0.6, -0.8)
const mat = rgb(0.011, 0.014, 0.019)
const clear_gel = rgb(0.028, 0.062, 0.078)

// `pixel` is the width of one, in the dish's units.
pub fn color_at(place: Vec2, pixel: F32, scan: Scan, form: Form) -> Rgb {
  depth = form.at(place).depth
  shadow = smoothstep(-14, 6, form.at(place + toward_lamp * 8).depth)
  below = cutting_mat(place, pixel) * (1 - shadow * 0.7)
  if depth < -pixel { return below }

  contents = scan.at(place)
  var color = below * 1.5 + gel(contents, place, depth)
  color = color.mix(bands(contents, place, pixel), contents.cover())
  color += (pigments.dye_color(contents.dyes) + gray(0.5))
    * (smoothstep(0.1, 0.6, contents.growth) * 0.7)
  color = with_wire(with_puddle(color, contents, place, scan), place, pixel, form)
  below.mix(with_wet_edge(color, place, form), smoothstep(-pixel, pixel, depth))
}

fn cutting_mat(place: Vec2, pixel: F32) -> Rgb {
  to_line = ((place / 20).map(fract) - 0.5).abs() * 20
  line = smoothstep(pixel * 1.2, 0, min(to_line.x, to_line.y))
  lamplight = exp(-(place - toward_lamp * 70).length_squared() / 110_000)
  mat * ((0.45 + lamplight * 1.5) * (1 + line * 0.6))
}

// The gel is milky with limpid, so it darkens where a band has drained it.
fn gel(contents: Contents, place: Vec2, depth: F32) -> Rgb {
  milkiness = 0.2 + 4 * contents.limpid / (contents.limpid + 4)
  sheen = exp(-(place - toward_lamp * 150).length_squared() / 40_000)
  dye = contents.dye()
  clear_gel * (milkiness * (0.7 + sheen * 0.8) + exp(-max(depth, 0) / 7))
    + pigments.dye_color(contents.dyes) * (
      0.09 * dye / (dye + 0.25) * saturate(0.25 + contents.limpid)
    )
}

fn bands(contents: Contents, place: Vec2, pixel: F32) -> Rgb {
  relief = -contents.slope.dot(toward_lamp) / (1 + contents.slope.length())
  grain = pigments.growth_lines(contents, pixel) * 0.06 + noise(place * 1.7) * 0.08
  pigments.solid_color(contents) * (0.74 + relief * 0.25 + grain)
}

// A drop stands on the gel as a shining bead, which flattens as it soaks in.
fn with_puddle(color: Rgb, contents: Contents, place: Vec2, scan: Scan) -> Rgb {
  if contents.puddle < 30 { return color }
  downhill = vec2(
    bead_height(scan, place - vec2(5, 0)) - bead_height(scan, place + vec2(5, 0)),
    bead_height(scan, place - vec2(0, 5)) - bead_height(scan, place + vec2(0, 5)),
  )
  dye = contents.dye()
  liquid =
    rgb(0.6, 0.75, 0.8).mix(pigments.dye_color(contents.dyes), saturate(dye * 50 / contents.puddle))
  bead = liquid * max(0.5 - downhill.dot(toward_lamp) * 0.4, 0.05) + white * glint(downhill)
  color.mix(bead, smoothstep(30, 350, contents.puddle))
}

fn bead_height(scan: Scan, place: Vec2) -> F32 { sqrt(max(scan.puddle_at(place), 0)) / 36 }

fn with_wire(color: Rgb, place: Vec2, pixel: F32, form: Form) -> Rgb {
  distance = form.at(place).to_wire
  if distance > 6 { return color }
  shadow = smoothstep(4, 1, form.at(place + toward_lamp * 1.5).to_wire)
  downhill = form.away_from_wire(place) * (distance * 0.7)
  metal = pigments.brass
    * (0.4 + downhill.dot(toward_lamp) * 0.2 - distance * 0.06 + glint(downhill) * 1.5)
  (color * (1 - shadow * 0.6)).mix(metal, smoothstep(pixel, -pixel, distance - brass_radius))
}

fn with_wet_edge(color: Rgb, place: Vec2, form: Form) -> Rgb {
  steepness = saturate(1 - form.at(place).depth / 6).powi(2)
  downhill = form.outward(place) * (steepness * 2)
  color * (1 - steepness * 0.3 + downhill.dot(toward_lamp) * 0.2) + white * (glint(downhill) * 0.6)
}

// How much of the lamp is mirrored by a wet surface with this slope.
fn glint(downhill: Vec2) -> F32 {
  facing = Vec3.of(downhill, 1).normalize_or_zero().dot(vec3(-0.3, -0.4, 0.866))
  exp((facing - 1) * 70)
}
