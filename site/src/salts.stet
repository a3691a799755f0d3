// The invented salts, and the solids that they make in pairs.

// Everything is counted in whole grains. Fresh gel has about this many of limpid in each cell.
pub const measure = 10_000

// A cell has room for this much of each thing, which keeps every sum within a GPU's 32 bits.
pub const capacity = 100_000_000

pub type Amount = i32 where 0 <= it <= capacity

// The gel is steeped in limpid, which is clear, and the other four are dyes. At each step, one part
// in `drag` of the difference between two neighbors seeps across.
pub table Salt | title: Str | drag: i32 {
  rubine       | "Rubine"   | 7
  aurel        | "Aurel"    | 7
  cerule       | "Cerule"   | 7
  viridine     | "Viridine" | 7
  limpid       | "Limpid"   | 20
}

// One grain of a solid is made of exactly this many grains of its dye, and this many of limpid.
pub table Solid | dye: Salt | dye_parts: i32 | limpid_parts: i32 {
  emberstone    | :rubine   | 1              | 1
  honeyglass    | :aurel    | 2              | 3
  tidespar      | :cerule   | 4              | 3
  fernite       | :viridine | 3              | 4
}

// How a solid crystallizes. The first three are the concentrations that it takes to start a band in
// clear gel, to spread a band that has just formed to the next cell, and to thicken one.
pub data Habit { to_start: i32, to_spread: i32, to_thicken: i32, slowness: i32 }

// Fernite spreads only a little more easily than it starts, so its rings break up into scales.
pub table habit(solid: Solid) -> Habit {
  :emberstone => Habit { to_start: 5000, to_spread: 3550, to_thicken: 120, slowness: 20 }
  :honeyglass => Habit { to_start: 4200, to_spread: 2900, to_thicken: 100, slowness: 20 }
  :tidespar   => Habit { to_start: 6000, to_spread: 4100, to_thicken: 140, slowness: 20 }
  :fernite    => Habit { to_start: 3300, to_spread: 2830, to_thicken: 50, slowness: 14 }
}

// A new band needs a higher concentration to start than an existing one needs to grow.
claim every solid: Solid {
  0 < habit(solid).to_thicken < habit(solid).to_spread < habit(solid).to_start
}

// Every solid takes some of each of two different salts.
claim every solid: Solid {
  solid.dye != :limpid and solid.dye_parts > 0 and solid.limpid_parts > 0
}
