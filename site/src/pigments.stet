// The colors of the solids, the dyes and the wire.
import shading { Rgb, Rgba, ln, sin, smoothstep, srgb }
import ./scan { sum }

pub const brass = srgb(0xf0c674)

// A solid's color changes with its thickness, so each band shades from its pale side to its dark.
data Pigment { thin: Rgb, medium: Rgb, thick: Rgb }

const emberstone = Pigment { thin: srgb(0xffd2bc), medium: srgb(0xe8503c), thick: srgb(0x86102e) }
const honeyglass = Pigment { thin: srgb(0xfff2cc), medium: srgb(0xf6b232), thick: srgb(0xa8480c) }
const tidespar = Pigment { thin: srgb(0xcdf1f6), medium: srgb(0x349ad8), thick: srgb(0x1a2c8c) }
const fernite = Pigment { thin: srgb(0xe8f6c4), medium: srgb(0x58c088), thick: srgb(0x0a6456) }

fn Pigment.color(self, thickness: F32) -> Rgb {
  @thin.mix(@medium, smoothstep(0.35, 1, thickness)).mix(@thick, smoothstep(0.9, 1.9, thickness))
}

// Where solids are mixed, the one that there's most of counts for more than its share, since an
// even blend of them is muddy.
pub fn solid_color(solids: Rgba) -> Rgb {
  thickness = sum(solids)
  shares = solids / max(thickness, 0.0001)
  weights = shares * shares * shares * shares
  color = emberstone.color(thickness) * weights.r
    + honeyglass.color(thickness) * weights.g
    + tidespar.color(thickness) * weights.b
    + fernite.color(thickness) * weights.a
  color / max(sum(weights), 0.0001)
}

// From -1.0 to 1.0 across the fine lines within a band, which follow its thickness as contours do.
// `change` is how much that differs from one pixel to the next, and lines too fine to draw fade
// out.
pub fn growth_lines(thickness: F32, change: F32) -> F32 {
  level = max(thickness, 0) + 0.3
  sin(ln(level) * 26) * smoothstep(2.2, 0.6, change * 26 / level)
}

const rubine = srgb(0xff3c5a)
const aurel = srgb(0xffb428)
const cerule = srgb(0x2c8cff)
const viridine = srgb(0x2cdc96)

pub fn dye_color(dyes: Rgba) -> Rgb {
  (rubine * dyes.r + aurel * dyes.g + cerule * dyes.b + viridine * dyes.a) / max(sum(dyes), 0.0001)
}
