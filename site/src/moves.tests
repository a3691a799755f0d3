import ./patterns { Pattern }

fn stop_at(minute: Minute) -> Move { :stop(Stop { minute }) }

fn minutes_of(design: Design) -> List<Int> { design.cues.map(cue => cue.minute) }

test "the earliest stop counts, and spares its own minute and the person's later moves" {
  geode = Pattern.geode.design(1)
  dip = Move.dip(Dip { minute: 5000, portion: Portion { salt: :limpid, strength: 3 } })
  expect minutes_of(added_to(geode, [dip, stop_at(1700)])) == [0, 900, 1700, 5000]
  expect minutes_of(added_to(geode, [stop_at(1700), stop_at(899), dip])) == [0, 5000]
  expect added_to(geode, [dip]).cues.last()?.mark == :dip(:limpid, 24)
}

test "a stop takes none of a design's wires, and leaves its end" (pattern: Pattern, seed: u16) {
  design = pattern.design(seed)
  stopped = added_to(design, [stop_at(0)])
  expect stopped.last_minute == design.last_minute
  for cue in design.cues { expect stopped.cues.has(cue) or cue.mark is not :line(_) }
}
