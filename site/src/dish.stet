// A dish of gel, which is kept on the GPU, and what a pattern maker can do to it.
import gpu
import shading { Vec2, noise, smoothstep, vec2 }
import ./cell { Cell }
import ./form { Form, Line }
import ./lattice { cell_count, place_of }
import ./salts { Amount, Salt, capacity, measure }
import ./seepage

pub const drop_radius: F32 = 12

// Something that's done to a dish. `measures` is how much salt each cell gets where there's most.
pub type Mark =
  | drop(salt: Salt, center: Vec2, measures: F32)
  | dip(salt: Salt, measures: F32)
  | line(kind: Line, path: List<Vec2>)

// Each step works out the new cells from the old, so `cells` and `spare` take turns.
pub type Dish {
  pub readonly cells: gpu.Buffer<Cell>,
  spare: gpu.Buffer<Cell>,
  pub readonly form: Form,
  pub readonly steps: Int = 0,
}

// The gel is steeped a little unevenly, which makes its rings wander as an agate's do.
pub fn Dish.new(outline: [Vec2], seed: Int) -> Dish {
  offset = vec2(shading.random(seed), shading.random(seed +% 1)) * 100
  cells = gpu.Buffer.filled_by(cell_count, k => {
    unevenness = noise(place_of(k) / 60 + offset) * 0.2 + noise(place_of(k) / 26 - offset) * 0.1
    var cell = Cell {}
    cell.dissolved[Int(Salt.limpid)] = grains(0.85 + unevenness)
    cell
  })

  var dish = Dish { cells, spare: cells, form: Form() }
  dish.reshape(:outline, outline)
  dish
}

fn grains(measures: F32) -> Amount { i32((measures * F32(measure)).to_int_clamped(0, capacity)) }

pub fn Dish.step(edit self) {
  @spare.edit_items((edit next) => seepage.step(@cells.items(), edit next, lattice.row))
  swap(edit @cells, edit @spare)
  @steps += 1
}

pub fn Dish.apply(edit self, mark: Mark) {
  match mark {
    :drop(salt, center, measures) => @place_drop(salt, center, measures)
    :dip(salt, measures) => @dip_edge(salt, measures)
    :line(kind, path) => @reshape(kind, path)
  }
}

fn Dish.place_drop(edit self, salt: Salt, center: Vec2, measures: F32) {
  @cells.each((k, edit cell) => {
    distance = (place_of(k) - center).length()
    pour(edit cell, salt, measures, cover: smoothstep(drop_radius, drop_radius / 2, distance))
  })
}

// Bands then grow inward, and follow the outline.
fn Dish.dip_edge(edit self, salt: Salt, measures: F32) {
  @cells.each((k, edit cell) => {
    pour(edit cell, salt, measures, cover: smoothstep(10, 0, @form.at(place_of(k)).depth))
  })
}

// A little extra goes straight into the gel, so that the first solid shows at once.
fn pour(edit cell: Cell, salt: Salt, measures: F32, cover: F32) {
  if not cell.is_open { return }
  cell.wet(salt, grains(measures * cover))
  cell.steep(salt, grains(3 * cover))
}

// A cell that's cut away or under a wire is only closed. It keeps all that's in it, and carries on
// if it's opened again.
fn Dish.reshape(edit self, kind: Line, path: [Vec2]) {
  @form.draw(kind, path)
  @cells.each((k, edit cell) => { cell.is_open = @form.at(place_of(k)).is_open() })
}
