// The pattern book. A seed varies each pattern's colors, and often its shape.
import math { pi, tau }
import shading { Vec2, abs, cos, direction, exp, random, sin, vec2 }
import ./design { Design }
import ./salts { Salt }
import ./shapes { trace_curve }

pub table Pattern | title: Str {
  agate           | "Agate"
  moth            | "Moth"
  rose_window     | "Rose window"
  sluices         | "Sluices"
  ammonite        | "Ammonite"
  geode           | "Geode"
  blank           | "Blank gel"
}

// The book goes round and round, and skips the blank.
pub fn Pattern.next(self) -> Pattern {
  Pattern.all.first_where(other => Int(other) > Int(self) and other != :blank) else :agate
}

type Dyes = [Salt; 4]

// Dyes that are side by side in these look well in the same rings.
const schemes: [Dyes; 3] = [
  [:cerule, :viridine, :aurel, :rubine],
  [:aurel, :rubine, :cerule, :viridine],
  [:rubine, :aurel, :viridine, :cerule],
]

pub fn Pattern.design(self, seed: Size) -> Design {
  // The colors shift on each lap of the book, or each pattern would always get the same ones.
  lap = seed / (Pattern.all.size - 1)
  (dyes, twist) = (schemes[(seed + lap) % schemes.size], random(seed) * tau)
  match self {
    :agate => agate(dyes, twist)
    :moth => moth(dyes)
    :rose_window => rose_window(dyes)
    :sluices => sluices(dyes)
    :ammonite => ammonite(dyes)
    :geode => geode(dyes, twist)
    :blank => Design { outline: tray(), last_minute: 0 }
  }
}

fn nodule(twist: F32, roughness: F32) -> List<Vec2> {
  trace_curve(160, t => {
    angle = t * tau
    lumps =
      sin(angle * 3 + twist) + sin(angle * 5 - twist * 2) * 0.6 + sin(angle * 9 + twist * 3) * 0.25
    direction(angle) * vec2(250, 192) * (1 + (lumps - 1.4) * roughness)
  })
}

fn tray() -> List<Vec2> {
  trace_curve(160, t => {
    heading = direction(t * tau)
    heading * vec2(245, 185) / (heading.x.powi(6) + heading.y.powi(6)).pow(1.0 / 6.0)
  })
}

// Bands grow in from the rind to meet two eyes.
fn agate(dyes: Dyes, twist: F32) -> Design {
  var design = Design { outline: nodule(twist, 0.04), last_minute: 9000 }
  (large, small) = (vec2(-52, 8), vec2(100, -18))
  design.dip(0, dyes[0], 105)
  design.place(0, dyes[2], large, 450)
  design.place(1000, dyes[3], large, 3400)
  design.place(0, dyes[3], small, 220)
  design.place(700, dyes[2], small, 1100)
  design
}

fn mirrored(place: Vec2) -> Vec2 { vec2(-place.x, place.y) }

// A wing is a lobe that's farthest from the body at this angle.
fn lobe(angle: F32, toward: F32, width: F32) -> F32 { exp(-abs((angle - toward) / width).pow(3)) }

fn moth(dyes: Dyes) -> Design {
  wing = trace_curve(110, t => {
    angle = (t - 0.5) * pi
    reach = 58 + lobe(angle, -0.5, 0.58) * (184 - angle * 50) + lobe(angle, 0.76, 0.64) * 160
    direction(angle) * reach + vec2(0, 2)
  })

  var design = Design { outline: wing + wing.reversed().map(mirrored), last_minute: 9000 }
  design.dip(0, dyes[0], 34)
  design.place(0, dyes[1], vec2(0, 0), 1900)
  for side in [vec2(1, 1), vec2(-1, 1)] {
    design.wire(trace_curve(16, t => vec2(45 + t * 175, 4 + t * t * 26) * side))
    design.place(0, dyes[3], vec2(152, -80) * side, 200)
    design.place(700, dyes[2], vec2(152, -80) * side, 1300)
    design.place(0, dyes[2], vec2(102, 100) * side, 110)
    design.place(500, dyes[3], vec2(102, 100) * side, 1300)
  }

  design
}

fn rose_window(dyes: Dyes) -> Design {
  outline = trace_curve(240, t => direction(t * tau) * (160 + 34 * abs(cos(t * tau * 4))))
  var design = Design { outline, last_minute: 8000 }
  design.place(0, dyes[2], Vec2.zero(), 300)
  design.place(900, dyes[1], Vec2.zero(), 2600)
  for petal in 0..8 {
    (heading, between) = (direction(F32(petal) * tau / 8), direction((F32(petal) + 0.5) * tau / 8))
    design.wire([between * 52, between * 170])
    design.place(0, dyes[2], heading * 148, 70)
    design.place(700, if petal % 2 == 0 { dyes[0] } else { dyes[3] }, heading * 148, 850)
  }

  design
}

// Rings squeeze through the gaps in two fences, and fan out again beyond them.
fn sluices(dyes: Dyes) -> Design {
  var design = Design { outline: tray(), last_minute: 12_000 }
  for bank, side in [vec2(1, 1), vec2(-1, -1)] {
    for panel in 0..4 {
      design.wire(trace_curve(12, t => {
        y = F32(panel) * 100 - 190 + t * 74
        vec2(70 + sin(y / 70) * 22, y) * side
      }))
    }

    for source in [vec2(135, -85) * side, vec2(165, 80) * side] {
      design.place(0, dyes[1 + bank], source, 600)
      design.place(1000, dyes[bank * 3], source, 8000)
    }
  }

  design
}

fn ammonite(dyes: Dyes) -> Design {
  var design = Design { outline: trace_curve(160, t => whorl(-t)), last_minute: 8000 }
  design.wire(trace_curve(120, t => whorl(-1 - t * 2.6)))
  for chamber in 0..11 {
    turns = -0.06 - F32(chamber) * (0.105 + F32(chamber) * 0.007)
    (center, size) = (whorl(turns).mix(whorl(turns - 1), 0.5), exp(turns * 1.5))
    design.place(chamber * 120, dyes[1 + chamber % 2], center, 260 * size)
    design.place(900 + chamber * 120, dyes[chamber % 2 * 3], center, 2600 * size)
  }

  design
}

// A place on the shell's spiral, which ends at its lip after 0.0 turns.
fn whorl(turns: F32) -> Vec2 {
  direction(turns * tau + 0.5) * (282 * exp(turns * 0.8)) + vec2(-40, 36)
}

// The edge is dipped again and again, so all of the bands follow the rind.
fn geode(dyes: Dyes, twist: F32) -> Design {
  var design = Design { outline: nodule(twist, 0.08), last_minute: 11_000 }
  design.dip(0, dyes[0], 40)
  design.dip(900, dyes[1], 30)
  design.dip(1700, dyes[2], 110)
  design.dip(3800, dyes[3], 600)
  design
}
