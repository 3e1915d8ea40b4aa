test "the rim's ten units are labeled twice, and the others once" {
  unit = each(shape.all_units)
  is_on_rim = 11 <= shape.number_of(unit) <= 20
  expect cells.count(cell => cell == :letter(unit)) == if is_on_rim { 2 } else { 1 }
}

// Floods outward from the face's caption, and returns the units whose lines stop the flood.
fn units_drawn_around(face: Face) -> Set<Unit> {
  start = cells.find(:caption(face, 0)) else panic("every face has a caption")
  var pending: List<Int> = [start], seen = Set<Int>(), units = Set<Unit>()
  while pending.pop() is some(at) {
    if seen.has(at) { continue }
    seen.add(at)
    match cells[at] {
      :fixed('o') => {}
      :fixed(_) | :caption(_, _) | :beside_label(_, _, ' ') => {
        pending.extend([at - 1, at + 1, at - width, at + width])
      }
      :stroke(unit, _) | :digit(unit, _) | :letter(unit) | :beside_label(unit, _, _) =>
        units.add(unit)
    }
  }

  units
}

test "each face is drawn as a closed region, inside its own five units" {
  face = each(Face.all)
  expect units_drawn_around(face) == Set.of(face.units())
}

test "a label that has lost a digit or its letter isn't intact" {
  label: List<Cell> = [:digit(11, '1'), :digit(11, '2'), :letter(11)]
  expect is_label_intact(label, each(0..3))
  expect not is_label_intact(label[1..], 1)
  expect not is_label_intact(label[..2], 1)
  expect not is_label_intact([:digit(11, '1'), :digit(1, '2'), :letter(1)], 2)
}

test "every unit has a line for a preview to mark" {
  unit = each(shape.all_units)
  expect cells.any(cell => cell is :stroke(owner, _) and owner == unit)
}
