import ./dish { Dish }
import ./form
import ./lattice
import ./wetting { drop_radius }

test "every design fits the sheet, and its drops land on gel before it's finished" (
  pattern: Pattern,
  seed: u16,
) {
  design = pattern.design(seed)
  expect design.outline.all(corner => form.depth_in_sheet(corner) > 0)
  for move in design.moves {
    expect 0 <= move.step < design.steps
    if move.mark is :drop(_, center, _) {
      expect shapes.depth(design.outline, center) > drop_radius
    }
  }
}

test "no design's drop overlaps one of its wires" (pattern: Pattern, seed: u16) {
  moves = pattern.design(seed).moves
  for move in moves {
    :drop(_, center, _) = move.mark else continue
    for other in moves {
      if other.mark is :line(_, path) { expect shapes.distance_to_path(path, center) > drop_radius }
    }
  }
}

test "no wire or edge keeps a design's drop from any gel in its circle" {
  set_time_limit(10m)
  design = each(Pattern.agate, :moth, :rose_window, :sluices, :ammonite).design(1)
  var wired = Dish(design.outline, 1)
  for move in design.moves {
    if move.mark is :line(_, _) { wired.apply(move.mark) }
  }

  for move in design.moves {
    :drop(salt, center, _) = move.mark else continue
    var dish = copy wired
    dish.apply(move.mark)
    for k, cell in dish.cells.items() {
      if cell.is_open and (lattice.place_of(k) - center).length() < drop_radius - 0.01 {
        expect cell.held(salt) > 0
      }
    }
  }
}
