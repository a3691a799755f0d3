// A dish of gel, which is kept on the GPU, and what a pattern maker can do to it.
import gpu
import graphics { Grid }
import shading { Vec2, noise, smoothstep, vec2 }
import ./cell { Cell }
import ./lattice { cell_count, place_of }
import ./salts { Amount, Salt, capacity, measure }
import ./seepage
import ./shapes

pub const drop_radius: F32 = 12

// The dish's shape is kept as distances, so that its edges can be drawn smoothly. `depth` is how
// far a place is inside the gel's outline.
pub data Ground { depth: F32 }
pub Ground is vector

// Each step works out the new cells from the old, so `cells` and `spare` take turns.
pub type Dish {
  pub readonly cells: gpu.Buffer<Cell>,
  spare: gpu.Buffer<Cell>,
  pub readonly ground: Grid<Ground>,
  pub readonly steps: Int = 0,
}

// The gel is steeped a little unevenly, which makes its rings wander as an agate's do.
pub fn Dish.new(outline: [Vec2], seed: Int) -> Dish {
  offset = vec2(shading.random(seed), shading.random(seed +% 1)) * 100
  cells = gpu.Buffer.filled_by(cell_count, k => {
    unevenness = noise(place_of(k) / 60 + offset) * 0.2 + noise(place_of(k) / 22 - offset) * 0.16
    var cell = Cell {}
    cell.dissolved[Int(Salt.limpid)] = grains(0.82 + unevenness)
    cell
  })

  var dish = Dish { cells, spare: cells, ground: Grid.filled(520, 400, Ground { depth: 0 }) }
  dish.cut_to(outline)
  dish
}

fn grains(measures: F32) -> Amount { i32((measures * F32(measure)).to_int_clamped(0, capacity)) }

pub fn ground_at(ground: Grid<Ground>, place: Vec2) -> Ground {
  ground.sample(lattice.uv_of(place), (a, b, t) => a + (b - a) * t)
}

// The direction in which the gel's edge is nearest, from inside it.
pub fn outward(ground: Grid<Ground>, place: Vec2) -> Vec2 {
  across = ground_at(ground, place - vec2(1, 0)) - ground_at(ground, place + vec2(1, 0))
  down = ground_at(ground, place - vec2(0, 1)) - ground_at(ground, place + vec2(0, 1))
  vec2(across.depth, down.depth) / 2
}

pub fn Dish.step(edit self) {
  @spare.edit_items((edit next) => seepage.step(@cells.items(), edit next, lattice.row))
  swap(edit @cells, edit @spare)
  @steps += 1
}

// `measures` is how much salt lands on each cell in the middle of the drop. A little more goes
// straight in, so that its first solid shows at once.
pub fn Dish.place_drop(edit self, salt: Salt, center: Vec2, measures: F32) {
  @cells.each((k, edit cell) => {
    cover = smoothstep(drop_radius, drop_radius / 2, (place_of(k) - center).length())
    if not cell.is_open { return }
    cell.wet(salt, grains(measures * cover))
    cell.steep(salt, grains(3 * cover))
  })
}

// Gel that's cut away is only set aside, with all that's in it. A wider outline brings it back.
pub fn Dish.cut_to(edit self, outline: [Vec2]) {
  corners = gpu.Buffer.of(outline)
  @ground.update((x, y, edit ground) => {
    place = vec2(F32(x), F32(y)) + 0.5 - lattice.size / 2
    to_sheet_edge = lattice.size / 2 - 4 - place.abs()
    ground.depth =
      min(shapes.depth_inside(corners.items(), place), min(to_sheet_edge.x, to_sheet_edge.y))
  })

  @cells.each((k, edit cell) => { cell.is_open = ground_at(@ground, place_of(k)).depth > 0 })
}
