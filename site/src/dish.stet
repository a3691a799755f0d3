// A dish of gel, which is kept on the GPU, and what a pattern maker can do to it.
import gpu
import shading { Vec2, noise, smoothstep, vec2 }
import ./banding { is_seeded_by_rule, is_thickened_by_rule }
import ./cell { Cell }
import ./conservation { inflow, total }
import ./form { Form, Line }
import ./handling { Dose, is_only_poured_on, is_only_reshaped }
import ./joins
import ./lattice { cell_count, place_of }
import ./salts { Amount, Salt, Solid, capacity, measure }
import ./seepage
import ./wetting { Circle, drop_radius }
import ./wires { Label }

// Something that's done to a dish. `measures` is how much salt each cell gets where there's most.
pub type Mark =
  | drop(salt: Salt, center: Vec2, measures: F32)
  | dip(salt: Salt, measures: F32)
  | line(Line)
  | join(end: Vec2, tail: Label)

pub spec fn pours(mark: Mark, salt: Salt) -> Bool {
  match mark {
    :drop(poured, _, _) | :dip(poured, _) => poured == salt
    :line(_) | :join(_, _) => false
  }
}

// Each step takes a minute, and works out the new cells from the old, so `cells` and `spare` take
// turns.
pub type Dish {
  pub readonly cells: gpu.Buffer<Cell>,
  spare: gpu.Buffer<Cell>,
  pub readonly form: Form,
  pub readonly minute: Int = 0,
}
  claim @cells.size == cell_count and @spare.size == cell_count
  // Nothing that's done to a dish moves a solid, including whatever is added here later.
  claim every method { keeps_bands(old @cells.items(), @cells.items()) }
  // Nor does any of it lose a grain of salt.
  claim every method { keeps_salt(old @cells.items(), @cells.items()) }
  // Only a drop or a dip brings any in. `apply` pours those, and claims which salt.
  claim every method except [apply, place_drop, dip_edge, pour] {
    every salt: Salt {
      total(@cells.items(), salt) == total(old @cells.items(), salt)
    }
  }

pub spec fn keeps_salt(before: [Cell], after: [Cell]) -> Bool {
  every salt: Salt { total(after, salt) >= total(before, salt) }
}

// No cell has less of any solid than it had, and none has left its band.
pub spec fn keeps_bands(before: [Cell], after: [Cell]) -> Bool {
  after.size == before.size and every k in 0..before.size {
    (before[k].seeds == 0 or after[k].seeds == before[k].seeds)
      and every solid: Solid { after[k].solid(solid) >= before[k].solid(solid) }
  }
}

// The gel is steeped a little unevenly, which makes its rings wander as an agate's do.
pub fn Dish.new(outline: [Vec2], seed: Int) -> Dish {
  offset = vec2(shading.random(seed), shading.random(seed +% 1)) * 100
  cells = gpu.Buffer.filled_by(cell_count, k => {
    unevenness = noise(place_of(k) / 60 + offset) * 0.2 + noise(place_of(k) / 26 - offset) * 0.1
    var cell = Cell {}
    cell.dissolved[Int(Salt.limpid)] = grains(0.85 + unevenness)
    cell
  })

  var dish = Dish { cells, spare: cells, form: Form() }
  dish.reshape(:outline(outline))
  dish
}

fn grains(measures: F32) -> Amount { i32((measures * F32(measure)).to_int_clamped(0, capacity)) }

pub fn Dish.step(edit self) {
  // The cells that the page draws have taken one whole step, by the rules of `seepage.step`.
  claim every salt: Salt {
    total(@cells.items(), salt) == total(old @cells.items(), salt)
  }

  claim every k in 0..cell_count {
    (before, after) = (old @cells.items(), @cells.items()[k])
    if before[k].is_open {
      after.is_open
        and is_seeded_by_rule(before, k, lattice.row, after)
        and is_thickened_by_rule(before, k, lattice.row, after)
    } else {
      after == before[k]
    }
  }

  claim every k in 0..cell_count {
    (before, after) = (old @cells.items(), @cells.items()[k])
    every salt: Salt {
      after.held(salt) == before[k].held(salt) + inflow(before, k, lattice.row, salt)
    }
  }

  claim @minute == old @minute + 1

  @spare.edit_items((edit next) => seepage.step(@cells.items(), edit next, lattice.row))
  swap(edit @cells, edit @spare)
  @minute += 1
}

pub fn Dish.apply(edit self, mark: Mark) {
  // A drop or a dip only adds its own salt, and a line or a join only opens and closes cells.
  claim match mark {
    :drop(salt, _, _) | :dip(salt, _) => is_only_poured_on(old @cells.items(), @cells.items(), salt)
    :line(_) | :join(_, _) => is_only_reshaped(old @cells.items(), @cells.items())
  }

  claim every salt: Salt {
    pours(mark, salt) or total(@cells.items(), salt) == total(old @cells.items(), salt)
  }

  // A drop puts no salt beyond an unbroken wire or cut.
  claim if mark is :drop(_, _, _) { wetting.crosses_no_wall(old @cells.items(), @cells.items()) }
  claim @minute == old @minute

  match mark {
    :drop(salt, center, measures) => @place_drop(salt, center, measures)
    :dip(salt, measures) => @dip_edge(salt, measures)
    :line(line) => @reshape(line)
    :join(end, tail) => if joins.path_from(end, tail, @form.wires, @form.gel) is some(path) {
      @reshape(:wire(path, :person(tail)))
    }
  }
}

fn Dish.place_drop(edit self, salt: Salt, center: Vec2, measures: F32) {
  claim is_only_poured_on(old @cells.items(), @cells.items(), salt)
  claim wetting.crosses_no_wall(old @cells.items(), @cells.items())
  claim @minute == old @minute

  var doses = gpu.Buffer.filled_by(cell_count, k => {
    dose(measures, cover: smoothstep(drop_radius, drop_radius / 2, (place_of(k) - center).length()))
  })

  Circle(center).confine(edit doses, @cells)
  @pour(salt, doses)
}

// Bands then grow inward, and follow the outline.
fn Dish.dip_edge(edit self, salt: Salt, measures: F32) {
  doses = gpu.Buffer.filled_by(cell_count, k => {
    dose(measures, cover: smoothstep(10, 0, @form.at(place_of(k)).depth))
  })

  @pour(salt, doses)
}

// A little extra goes straight into the gel, so that the first solid shows at once.
fn dose(measures: F32, cover: F32) -> Dose {
  Dose { on_top: grains(measures * cover), within: grains(3 * cover) }
}

fn Dish.pour(edit self, salt: Salt, doses: gpu.Buffer<Dose>) {
  require doses.size == cell_count

  @cells.edit_items((edit cells) => handling.pour(edit cells, salt, doses.items()))
}

fn Dish.reshape(edit self, line: Line) {
  @form.draw(line)
  are_open = gpu.Buffer.filled_by(cell_count, k => @form.at(place_of(k)).is_open())
  @cells.edit_items((edit cells) => handling.set_open(edit cells, are_open.items()))
}
