// The finished dish, polished and lit from behind.
import shading { Rgb, Vec2, abs, black, exp, floor, fract, gray, noise, rgb, sin, smoothstep, vec2 }
import ./form { Form }
import ./gel { binding_width }
import ./pigments { brass }
import ./scan { Contents, Scan }
import ./wires { brass_radius }

const lamplight = rgb(1, 0.95, 0.88)
const quartz = rgb(1, 0.9, 0.76)
const darkness = rgb(0.002, 0.002, 0.004)

// The light that comes through the dish at a place, which may be far brighter than white.
pub fn light_through(place: Vec2, pixel: F32, scan: Scan, form: Form, lamp: Vec2) -> Rgb {
  depth = form.at(place).depth
  if depth < 0 { return black }
  contents = scan.at(place)
  stone =
    clear_stone(contents, place, lamp).mix(banded_stone(contents, place, pixel), contents.cover())
  brightness = 0.66 + 4 / (1 + (place - lamp).length_squared() / 10_000)
  stone * lamplight * (brightness * (1 - 0.7 * exp(-depth / 6)))
}

// `glow` is the light that's scattered to this place from the rest of the dish.
pub fn color_at(place: Vec2, pixel: F32, scan: Scan, form: Form, lamp: Vec2, glow: Rgb) -> Rgb {
  ground = form.at(place)
  var light = darkness + glow * 0.085
  if ground.depth > -pixel {
    stone = light_through(place, pixel, scan, form, lamp) + glow * 0.015 + gloss(place, lamp)
    metal =
      smoothstep(pixel, -pixel, min(ground.depth - binding_width, ground.to_wire - brass_radius))
    surface = if metal > 0 { stone.mix(gilding(place, form, lamp), metal) } else { stone }
    light = light.mix(surface, smoothstep(-pixel, pixel, ground.depth))
  }

  light.map(channel => 1 - exp(-channel))
}

// Light that goes right through a band is colored more deeply than light that bounces off it.
fn banded_stone(contents: Contents, place: Vec2, pixel: F32) -> Rgb {
  color = pigments.solid_color(contents)
  strongest = max(max(color.r, color.g), max(color.b, 0.0001))
  lines = pigments.growth_lines(contents, pixel)
  richness = 1.25 + strongest * 0.9 + lines * 0.3 + noise(place * 0.9) * 0.1
  (color / strongest).map(channel => max(channel, 0.0001).pow(richness))
    * (strongest * (0.95 - lines * 0.06))
}

// The gel between the bands has set into crystals, stained by whatever dye was left in it. Each one
// catches the light in its turn as the lamp moves.
fn clear_stone(contents: Contents, place: Vec2, lamp: Vec2) -> Rgb {
  tilt = facet_at(place / 7) + facet_at(place / 2.6) * 0.3 - 0.65
  flash = sin(tilt.dot(place - lamp) / 22 + tilt.x * 9) * 0.5 + 0.5
  stain = pigments.dye_color(contents.dyes)
  quartz.mix(stain, smoothstep(0, 2, contents.dye()) * 0.62)
    * (0.54 + flash * 0.2 + flash.powi(12) * 0.5)
}

// Two random numbers, which are the same all over one facet of a crazy paving.
fn facet_at(place: Vec2) -> Vec2 {
  var facet = Vec2.zero(), nearest: F32 = 9
  for n in 0..9 {
    square = place.map(floor) + vec2(F32(n % 3 - 1), F32(n / 3 - 1))
    offset = vec2(noise(square), noise(square + 71))
    distance = (square + offset - place).length_squared()
    if distance < nearest { (facet, nearest) = ((offset * 17).map(fract), distance) }
  }

  facet
}

// The reflection of a window, which slides across the polish as the lamp moves.
fn gloss(place: Vec2, lamp: Vec2) -> Rgb {
  across = (place + lamp * 0.5).dot(vec2(0.8, 0.6)) + 90
  panes = smoothstep(34, 28, abs(across)) + smoothstep(9, 5, abs(across - 52))
  gray(panes * 0.022 * smoothstep(220, -160, place.y))
}

// The rim is bound in the same brass as the wires.
fn gilding(place: Vec2, form: Form, lamp: Vec2) -> Rgb {
  ground = form.at(place)
  crown = smoothstep(1.5, 0, min(abs(ground.depth - 1), ground.to_wire))
  shine = sin((place - lamp * 1.5).dot(vec2(0.035, 0.02))) * 0.5 + 0.5
  brass * brass * (0.02 + crown * (0.15 + shine.powi(4) * 1.3))
}
