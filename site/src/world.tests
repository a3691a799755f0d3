import ./cell { Cell }
import ./patterns { Pattern }
import ./salts { Salt }

test "a design's moves are made once each, at their steps, and then it's finished" {
  var design = Design { outline: [vec2(-50, -50), vec2(50, -50), vec2(0, 50)], steps: 4 }
  design.place(0, :rubine, Vec2.zero(), 10)
  design.place(2, :aurel, Vec2.zero(), 10)
  var world = World(design, 1)
  one_drop = total(world, :rubine)
  expect one_drop > 0

  for step in 1..=4 {
    world.step()
    expect total(world, :rubine) == one_drop
    expect total(world, :aurel) == if step < 2 { 0 } else { one_drop }
    expect world.is_finished() == (step == 4)
  }
}

fn total(world: World, salt: Salt) -> Int { world.dish.cells.items().sum(cell => cell.held(salt)) }

test "polishing a dish, moving its lamp and going back to the bench change no cell" {
  set_time_limit(5m)
  var world = World(Pattern.blank.design(1), 1)
  world.apply(:drop(:rubine, Vec2.zero(), 1600))
  for _ in 0..60 { world.step() }

  paused: List<Cell> = world.dish.cells.items()
  for is_polished in [true, false] {
    for frame in 0..30 {
      world.animate(0.1, is_polished, if frame < 20 { vec2(F32(frame), 50) } else { none })
    }

    expect world.polish == if is_polished { 1 } else { 0 }
    expect world.dish.cells.items() == paused
  }
}
