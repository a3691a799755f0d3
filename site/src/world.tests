import ./salts { Salt }

test "a design's moves are made once each, at their steps, and then it's finished" {
  var design = Design { outline: [vec2(-50, -50), vec2(50, -50), vec2(0, 50)], steps: 4 }
  design.place(0, :rubine, Vec2.zero(), 10)
  design.place(2, :aurel, Vec2.zero(), 10)
  var world = World(design, 1)
  one_drop = total(world, :rubine)
  expect one_drop > 0

  for step in 1..=4 {
    world.step()
    expect total(world, :rubine) == one_drop
    expect total(world, :aurel) == if step < 2 { 0 } else { one_drop }
    expect world.is_finished() == (step == 4)
  }
}

fn total(world: World, salt: Salt) -> Int { world.dish.cells.items().sum(cell => cell.held(salt)) }
