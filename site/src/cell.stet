// One cell of gel, and the chemistry inside it. It's all in whole numbers, so nothing is ever lost
// to rounding.
import ./banding { dye_of, product }
import ./salts { Amount, Salt, Solid, capacity, habit, measure }

pub const most_seeds = 256

pub type Seeds = i32 where 0 <= it <= most_seeds

// A drop lies on the gel as a `puddle` until it has soaked in. That and `dissolved` have an amount
// for each Salt, and `solids` has one for each Solid.
//
// A cell joins a band when it gets seeds, which happens just once. They weigh nothing, but solid
// grows only on them, and faster where there are more. It `is_fresh` for that one step.
pub data Cell {
  is_open: Bool = false,
  is_fresh: Bool = false,
  seeds: Seeds = 0,
  puddle: [Amount; 5] = [0; 5],
  dissolved: [Amount; 5] = [0; 5],
  solids: [Amount; 4] = [0; 4],
} where seeds > 0 or not is_fresh

// Every grain of this salt that the cell has: on top, dissolved, or locked in a solid.
pub fn Cell.held(self, salt: Salt) -> Int {
  Int(@puddle[Int(salt)]) + @dissolved[Int(salt)] + @locked(salt)
}

// The recipes are written out again here, so that a slip in the table of solids fails the proofs.
fn Cell.locked(self, salt: Salt) -> Int {
  (emberstone, honeyglass) = (Int(@solid(:emberstone)), Int(@solid(:honeyglass)))
  (tidespar, fernite) = (Int(@solid(:tidespar)), Int(@solid(:fernite)))
  match salt {
    :rubine => emberstone
    :aurel => 2 * honeyglass
    :cerule => 4 * tidespar
    :viridine => 3 * fernite
    :limpid => emberstone + 3 * honeyglass + 3 * tidespar + 4 * fernite
  }
}

pub fn Cell.solid(self, solid: Solid) -> Amount { @solids[Int(solid)] }

// The concentration of a solid's pair is the product of the two, so it takes both. More than four
// measures of either makes no difference.
pub fn Cell.concentration(self, solid: Solid) -> i32 {
  claim result == product(@dissolved[Int(dye_of(solid))], @dissolved[Int(Salt.limpid)])

  dye = min(@dissolved[Int(solid.dye)], 4 * measure)
  limpid = min(@dissolved[Int(Salt.limpid)], 4 * measure)
  dye * limpid / measure
}

// Adds to the puddle, as far as there's room.
pub fn Cell.wet(edit self, salt: Salt, grains: Amount) {
  claim @held(salt) == old @held(salt) + min(grains, capacity - old @puddle[Int(salt)])
  claim every other: Salt { other == salt or @held(other) == old @held(other) }
  claim @solids == old @solids

  @puddle[Int(salt)] = min(@puddle[Int(salt)] + grains, capacity)
}

// The same for salt that goes straight into the gel.
pub fn Cell.steep(edit self, salt: Salt, grains: Amount) {
  claim @held(salt) == old @held(salt) + min(grains, capacity - old @dissolved[Int(salt)])
  claim every other: Salt { other == salt or @held(other) == old @held(other) }
  claim @solids == old @solids

  @dissolved[Int(salt)] = min(@dissolved[Int(salt)] + grains, capacity)
}

// One step of all that happens within a cell.
pub fn Cell.react(edit self, is_reached: Bool) {
  claim every salt: Salt { @held(salt) == old @held(salt) }
  claim every solid: Solid { @solid(solid) >= old @solid(solid) }

  // Clear gel stays clear below the concentration that starts a band, unless one spreads into it.
  spec is_weak = every solid: Solid { old @concentration(solid) < habit(solid).to_start }
  claim if old @seeds == 0 and is_weak and not is_reached { @seeds == 0 and @solids == old @solids }

  // From that concentration on a band does start, and a band that has room grows on much less.
  spec can_thicken = any solid: Solid {
    old @concentration(solid) >= habit(solid).to_thicken and old @solid(solid) < capacity
  }

  claim is_weak or @seeds > 0
  claim (@solids != old @solids) == (@seeds > 0 and can_thicken)

  // In between, it joins a band only if a spreading one has reached it, and it never leaves one.
  spec can_spread = any solid: Solid { old @concentration(solid) >= habit(solid).to_spread }
  claim @is_fresh == (old @seeds == 0 and (not is_weak or (is_reached and can_spread)))
  claim @is_fresh or @seeds == old @seeds

  // One pair's strength never makes another pair's solid.
  claim every solid: Solid {
    old @concentration(solid) >= habit(solid).to_thicken or @solid(solid) == old @solid(solid)
  }

  @take_seeds(is_reached)

  // A loop over these would be too long to unroll, and would keep the cell out of a GPU's
  // registers.
  if @seeds > 0 {
    @thicken(:emberstone)
    @thicken(:honeyglass)
    @thicken(:tidespar)
    @thicken(:fernite)
  }

  for salt in Salt.all { @soak_in(salt) }
}

// Only a fresh cell passes seeds on. So a new band races round the front, and has stopped spreading
// by the time that it drains the gel. If old cells passed them on too, it would creep outward like
// coral, and if none did, it would be a ring of dots.
fn Cell.take_seeds(edit self, is_reached: Bool) {
  spec can_start = any solid: Solid { old @concentration(solid) >= habit(solid).to_start }
  spec can_spread = any solid: Solid { old @concentration(solid) >= habit(solid).to_spread }
  claim @is_fresh == (old @seeds == 0 and (can_start or (is_reached and can_spread)))
  claim if @is_fresh { @seeds > 0 } else { @seeds == old @seeds }

  seeds = max(
    max(@seeds_from(:emberstone, is_reached), @seeds_from(:honeyglass, is_reached)),
    max(@seeds_from(:tidespar, is_reached), @seeds_from(:fernite, is_reached)),
  )
  @is_fresh = @seeds == 0 and seeds > 0
  if @is_fresh { @seeds = seeds }
}

// The seeds thin out toward a band's edges, which keeps those smooth.
fn Cell.seeds_from(self, solid: Solid, is_reached: Bool) -> Seeds {
  (to_start, to_spread) = (habit(solid).to_start, habit(solid).to_spread)
  concentration = @concentration(solid)
  if concentration >= to_start { return most_seeds }
  if concentration < to_spread or not is_reached { return 0 }
  1 + (concentration - to_spread) * (most_seeds - 1) / (to_start - to_spread)
}

fn Cell.thicken(edit self, solid: Solid) {
  claim every salt: Salt { @held(salt) == old @held(salt) }
  claim (@solid(solid) > old @solid(solid))
    == (old @concentration(solid) >= habit(solid).to_thicken and old @solid(solid) < capacity)
  claim every other: Solid { @concentration(other) <= old @concentration(other) }

  if @concentration(solid) < habit(solid).to_thicken { return }
  (dye, limpid) = (Int(solid.dye), Int(Salt.limpid))
  possible = min(@dissolved[dye] / solid.dye_parts, @dissolved[limpid] / solid.limpid_parts)
  share = min(possible, 100 * measure) * @seeds / (most_seeds * habit(solid).slowness)
  grains = min(max(share, 1), capacity - @solid(solid))
  @dissolved[dye] -= grains * solid.dye_parts
  @dissolved[limpid] -= grains * solid.limpid_parts
  @solids[Int(solid)] += grains

  prove every other: Solid { @concentration(other) <= old @concentration(other) } by {
    banding.less_is_weaker(
      @dissolved[Int(other.dye)],
      @dissolved[limpid],
      old @dissolved[Int(other.dye)],
      old @dissolved[Int(Salt.limpid)],
    )
  }
}

// A puddle soaks in slowly at first, and faster as the gel under it gets wet. A sudden flood would
// pack the first rings closer than the cells can show.
fn Cell.soak_in(edit self, salt: Salt) {
  (puddle, dissolved) = (@puddle[Int(salt)], @dissolved[Int(salt)])
  pace = min(40 + dissolved / 120, (puddle + 4095) / 4096)
  grains = min(pace, capacity - dissolved)
  @puddle[Int(salt)] = puddle - grains
  @dissolved[Int(salt)] = dissolved + grains
}
