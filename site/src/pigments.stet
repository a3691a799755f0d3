// The colors of the solids, the dyes and the wire.
import shading { Rgb, Rgba, ln, sin, smoothstep, srgb }
import ./scan { Contents, sum }

pub const brass = srgb(0xf0c674)

// A solid's color changes with its thickness, so each band shades from its pale side to its dark.
data Pigment { thin: Rgb, medium: Rgb, thick: Rgb }

const emberstone = Pigment { thin: srgb(0xffd2bc), medium: srgb(0xe8503c), thick: srgb(0x86102e) }
const honeyglass = Pigment { thin: srgb(0xfff2cc), medium: srgb(0xf6b232), thick: srgb(0xa8480c) }
const tidespar = Pigment { thin: srgb(0xcdf1f6), medium: srgb(0x349ad8), thick: srgb(0x1a2c8c) }
const fernite = Pigment { thin: srgb(0xe8f6c4), medium: srgb(0x58c088), thick: srgb(0x0e7a62) }

fn Pigment.color(self, thickness: F32) -> Rgb {
  color =
    @thin.mix(@medium, smoothstep(0.25, 1.05, thickness)).mix(@thick, smoothstep(1, 2, thickness))

  // A drop of limpid piles up far more solid than a band has, which would all be one flat color.
  strata = 1 + sin(ln(max(thickness, 1)) * 5) * 1.4
  color / (1 + smoothstep(1.8, 4, thickness) * strata * 0.6)
}

// In a mixture, the one that there's most of counts for more than its share, since an even blend of
// the colors is muddy.
fn weights_of(amounts: Rgba) -> Rgba {
  shares = amounts / max(sum(amounts), 0.0001)
  weights = shares * shares * shares * shares
  weights / max(sum(weights), 0.0001)
}

// A band's steep side takes the color of what it leads up to, or it would have a pale fringe.
pub fn solid_color(contents: Contents) -> Rgb {
  thickness = contents.thickness() + contents.slope.length_squared() * 0.8
  weights = weights_of(contents.solids)
  emberstone.color(thickness) * weights.r
    + honeyglass.color(thickness) * weights.g
    + tidespar.color(thickness) * weights.b
    + fernite.color(thickness) * weights.a
}

// From -1.0 to 1.0 across the fine lines within a band, which follow its thickness as contours do.
// Lines that are too fine for a pixel of this width fade out.
pub fn growth_lines(contents: Contents, pixel: F32) -> F32 {
  level = max(contents.thickness(), 0) + 0.3
  sin(ln(level) * 48) * smoothstep(2.4, 0.8, contents.slope.length() * pixel * 48 / level)
}

const rubine = srgb(0xff3c5a)
const aurel = srgb(0xffb428)
const cerule = srgb(0x2c8cff)
const viridine = srgb(0x2cdc96)

pub fn dye_color(dyes: Rgba) -> Rgb {
  weights = weights_of(dyes)
  rubine * weights.r + aurel * weights.g + cerule * weights.b + viridine * weights.a
}
