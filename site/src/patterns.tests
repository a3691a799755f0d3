import ./dish { Dish }
import ./gel
import ./lattice
import ./wetting { drop_radius }
import ./helpers/figures { depth_in }

test "every design fits the sheet, and its drops land on gel before it's finished" (
  pattern: Pattern,
  seed: u16,
) {
  design = pattern.design(seed)
  expect design.outline.all(corner => gel.depth_in_sheet(corner) > 0)
  for cue in design.cues {
    expect 0 <= cue.minute < design.last_minute
    if cue.mark is :drop(_, center, _) { expect depth_in(design.outline, center) > drop_radius }
  }
}

test "no design's drop overlaps one of its wires" (pattern: Pattern, seed: u16) {
  cues = pattern.design(seed).cues
  for cue in cues {
    :drop(_, center, _) = cue.mark else continue
    for other in cues {
      if other.mark is :line(:wire(path, _)) {
        expect shapes.distance_to_path(path, center) > drop_radius
      }
    }
  }
}

test "no wire or edge keeps a design's drop from any gel in its circle" {
  set_time_limit(10m)
  design = each(Pattern.agate, :moth, :rose_window, :sluices, :ammonite).design(1)
  var wired = Dish(design.outline, 1)
  for cue in design.cues {
    if cue.mark is :line(_) { wired.apply(cue.mark) }
  }

  for cue in design.cues {
    :drop(salt, center, _) = cue.mark else continue
    var dish = copy wired
    dish.apply(cue.mark)
    for k, cell in dish.cells.items() {
      if cell.is_open and (lattice.place_of(k) - center).length() < drop_radius - 0.01 {
        expect cell.held(salt) > 0
      }
    }
  }
}
