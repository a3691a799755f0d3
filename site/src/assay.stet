// The proofs stop at the shader compiler. So at /?assay, the page reads cells back from this
// browser's GPU, and compares them grain for grain with what the CPU gets.
import gpu
import random
import shading { vec2 }
import ./cell { Cell, most_seeds }
import ./dish { Dish }
import ./form { Line }
import ./lattice
import ./salts { Amount, Salt, Solid, capacity, measure }
import ./seepage { Row }

const odd_row = 40
const odd_steps = 25
const dish_steps = 20
const bent_path = [vec2(-45, -15), vec2(45, -15), vec2(0, 15)]

// `changed` is how many cells the trial should change, which shows that it tried something.
data Finding { key trial: Text, changed: Int, wrong: Int, grains: List<Int> }

fn Finding.new(trial: Str, before: [Cell], expected: [Cell], found: [Cell]) -> Finding {
  Finding {
    trial,
    changed: differences(before, expected),
    wrong: differences(found, expected),
    grains: grains_of_solid(found),
  }
}

fn differences(cells: [Cell], others: [Cell]) -> Int {
  var count = 0
  for k, cell in cells {
    if cell != others[k] { count += 1 }
  }

  count
}

fn grains_of_solid(cells: [Cell]) -> List<Int> {
  Solid.all.map(solid => cells.sum(cell => Int(cell.solid(solid))))
}

fn stepped_on_cpu(take cells: List<Cell>, row: Row, steps: Int) -> List<Cell> {
  for _ in 0..steps {
    cells = List.filled_by(cells.size, k => seepage.stepped(cells, k, row))
  }

  cells
}

// Cells that are nearly empty or full lie side by side, where a GPU's rounding or overflow would
// show.
fn odd_cells() -> List<Cell> {
  var rng = random.new(1), cells = List<Cell>()
  for _ in 0..2000 {
    seeds = if rng.chance(0.3) { i32(1 + rng.below(most_seeds)) } else { 0 }
    var cell = Cell { is_open: rng.chance(0.8), is_fresh: seeds > 0 and rng.chance(0.5), seeds }

    // The first half are all too weak to start a band, so only fresh cells can spread one there.
    is_weak = cells.size < 1000
    for edit amount in cell.puddle { amount = odd_amount(edit rng) }
    for edit amount in cell.solids { amount = odd_amount(edit rng) }
    for edit amount in cell.dissolved {
      amount = if is_weak { i32(5200 + rng.below(500)) } else { odd_amount(edit rng) }
    }

    cells.push(cell)
  }

  cells
}

fn odd_amount(edit rng: random.Rng) -> Amount {
  amount = rng.below([1, 30, 5 * measure, capacity][rng.below(4)])
  i32(if rng.chance(0.25) { capacity - amount } else { amount })
}

fn try_odd_cells() -> Finding {
  before = odd_cells()
  var cells = gpu.Buffer.of(before), spare = gpu.Buffer.of(before)
  for _ in 0..odd_steps {
    spare.edit_items((edit next) => seepage.step(cells.items(), edit next, odd_row))
    swap(edit cells, edit spare)
  }

  found = await cells.read()
  Finding("Steps of odd cells", before, stepped_on_cpu(before, odd_row, odd_steps), found)
}

// It's small, since the CPU has to keep up.
fn sample_dish() -> Dish {
  var dish = Dish([vec2(-50, -20), vec2(50, -20), vec2(50, 20), vec2(-50, 20)], 1)
  dish.apply(:line(:wire([vec2(-60, 9), vec2(10, 4)], :design)))
  dish.apply(:dip(:aurel, 50))
  for salt in Salt.all {
    dish.apply(:drop(salt, vec2(F32(Int(salt)) * 18 - 36, 0), 1600))
  }

  dish
}

fn try_steps(edit dish: Dish) -> Finding {
  before = await dish.cells.read()
  for _ in 0..dish_steps { dish.step() }
  found = await dish.cells.read()
  Finding("Steps of a dish", before, stepped_on_cpu(before, lattice.row, dish_steps), found)
}

// Floats decide which cells a line closes, so a GPU has its own say in that, but in nothing else.
fn try_line(edit dish: Dish, name: Str, line: Line) -> Finding {
  before = await dish.cells.read()
  dish.apply(:line(line))
  found = await dish.cells.read()
  expected = List.filled_by(before.size, k => Cell { ..before[k], is_open: found[k].is_open })
  Finding("A line: {name}", before, expected, found)
}

pub view Assay(has_gpu: Bool) {
  var findings: List<Finding> = []

  task try_all {
    run while has_gpu

    var dish = sample_dish()
    var found: List<Finding> = [await try_odd_cells()]
    found.push(await try_steps(edit dish))
    found.push(await try_line(edit dish, "wire", :wire(bent_path, :design)))
    found.push(await try_line(edit dish, "tweezers", :tweezers(bent_path)))
    found.push(await try_line(edit dish, "cut", :cut(bent_path)))
    found.push(await try_line(edit dish, "outline", :outline(bent_path)))

    @findings = found
  }

  <article class="flow assay">
    <h1>"Does this GPU count as the CPU does?"</h1>
    if @findings.is_empty() { <p>"Waiting for WebGPU…"</p> }
    for finding in @findings {
      <h2>{finding.trial}</h2>
      <p>
        <b class="wrong">"{finding.wrong}"</b>
        " cells are wrong, and "
        <b class="changed">"{finding.changed}"</b>
        " had to change."
      </p>
      <p>
        "Grains of each solid: "
        <span class="grains">{finding.grains.map(count => "{count}").join(", ")}</span>
      </p>
    }
  </article>
}
