import random
import ./dish { Dish, Mark }
import ./patterns { Pattern }

test "a design's drops are placed once each, at their minutes, and then it's finished" {
  var design = Design { outline: [vec2(-50, -50), vec2(50, -50), vec2(0, 50)], last_minute: 4 }
  design.place(0, :rubine, Vec2.zero(), 10)
  design.place(2, :aurel, Vec2.zero(), 10)
  var world = World(design, 1)
  one_drop = total(world, :rubine)
  expect one_drop > 0

  for minute in 1..=4 {
    world.step()
    expect total(world, :rubine) == one_drop
    expect total(world, :aurel) == if minute < 2 { 0 } else { one_drop }
    expect world.is_finished() == (minute == 4)
  }
}

fn total(world: World, salt: Salt) -> Int {
  world.growth.dish.cells.items().sum(cell => cell.held(salt))
}

test "polishing a dish, moving its lamp and going back to the bench change no cell" {
  set_time_limit(5m)
  var design = Pattern.blank.design(1)
  design.place(0, :rubine, Vec2.zero(), 1600)
  var world = World(design, 1)
  for _ in 0..60 { world.step() }

  paused: List<Cell> = world.growth.dish.cells.items()
  for is_polished in [true, false] {
    for frame in 0..30 {
      world.animate(0.1, is_polished, if frame < 20 { vec2(F32(frame), 50) } else { none })
    }

    expect world.polish == if is_polished { 1 } else { 0 }
    expect world.growth.dish.cells.items() == paused
  }
}

const patch = [vec2(-30, -30), vec2(30, -30), vec2(30, 30), vec2(-30, 30)]

fn bare_world() -> World { World(Design { outline: patch, last_minute: 0 }, 1) }

// Returns how many steps that took.
fn grow_to(edit world: World, goal: Int) -> Int {
  from = world.minute()
  while world.is_behind() or world.minute() < goal {
    if world.is_behind() { world.follow_design() } else { world.step() }
  }

  goal - from
}

// The slow way: a new dish, which is given each minute's marks in the order listed.
fn grown_afresh(cues: [Cue], goal: Int) -> Dish {
  var dish = Dish(patch, 1)
  for minute in 0..=goal {
    if minute > 0 { dish.step() }
    for cue in cues {
      if cue.minute == minute { dish.apply(cue.mark) }
    }
  }

  dish
}

// They all overlap, so their order matters.
fn any_mark(edit rng: random.Rng) -> Mark {
  place = vec2(F32(rng.below(12)), F32(rng.below(12)))
  match rng.below(6) {
    0 => :dip(:aurel, 96)
    1 => :line(:wire([vec2(0, -40), place, vec2(0, 40)], :design))
    2 => :line(:tweezers([place]))
    3 => :line(:cut([place, -place]))
    else => :drop(:rubine, place, 1600)
  }
}

test "however cues are added and taken back, and time is turned, a dish is as if grown afresh" {
  set_time_limit(10m)
  var rng = random.new(each(0..3)), world = bare_world(), cues = List<Cue>()
  for _ in 0..20 {
    goal = rng.below(4)
    if rng.chance(0.5) {
      cues.push(Cue { minute: rng.below(4), mark: any_mark(edit rng) })
    } else if rng.chance(0.5) {
      _ = cues.pop()
    }

    bookmarks = List.filled_by(4, minute => Progress {
      minute,
      cues: cues.count(cue => cue.minute <= minute),
    })

    world.seek(cues, goal, bookmarks)
    world.follow_design()
    if rng.chance(0.2) { continue }
    _ = grow_to(edit world, goal)
    expect world.growth.dish.cells.items() == grown_afresh(cues, goal).cells.items()
  }
}

test "a dish goes back or on to a bookmark without growing, and keeps no other copy" {
  set_time_limit(5m)
  cues = [Cue { minute: 3, mark: :drop(:rubine, Vec2.zero(), 1600) }]
  before_drop = Progress { minute: 3, cues: 0 }
  var world = bare_world()
  world.seek(cues, 6, [before_drop])
  expect grow_to(edit world, 6) == 6 and world.kept.size == 1

  world.seek(cues, 2, [before_drop])
  expect grow_to(edit world, 2) == 2

  world.seek([], 3, [])
  expect grow_to(edit world, 3) == 0 and total(world, :rubine) == 0 and world.kept.is_empty()
}

test "many marks in one minute are made a batch at a time, and all before the next step" {
  set_time_limit(5m)
  cues = List.filled(cues_at_once + 1, Cue { minute: 0, mark: :dip(:aurel, 1) })
  var world = World(Design { outline: patch, last_minute: 0, cues }, 1)
  expect world.is_behind()
  _ = grow_to(edit world, 1)
  expect world.growth.dish.cells.items() == grown_afresh(cues, 1).cells.items()
}
