import ./dish { drop_radius }
import ./form

test "every design fits the sheet, and its drops land on gel before it's finished" (
  pattern: Pattern,
  seed: u16,
) {
  design = pattern.design(seed)
  expect design.outline.all(corner => form.depth_in_sheet(corner) > 0)
  for move in design.moves {
    expect 0 <= move.step < design.steps
    if move.mark is :drop(_, center, _) {
      expect shapes.depth(design.outline, center) > drop_radius
    }
  }
}

test "no design's drop overlaps one of its wires" (pattern: Pattern, seed: u16) {
  moves = pattern.design(seed).moves
  for move in moves {
    :drop(_, center, _) = move.mark else continue
    for other in moves {
      if other.mark is :line(_, path) { expect shapes.distance_to_path(path, center) > drop_radius }
    }
  }
}
