test "three units meet at each corner" {
  corner = each(0..20)
  expect ends.count(((a, b)) => a == corner or b == corner) == 3
}

test "each unit meets four others, and borders two faces" {
  unit = each(all_units)
  expect all_units.count(other => meet(unit, other)) == 4
  expect Face.all.count(face => face.units().has(unit)) == 2
}

test "each face is a ring of five units" {
  units = each(Face.all).units()
  for side in 0..5 {
    expect meet(units[side], units[(side + 1) % 5])
    expect not meet(units[side], units[(side + 2) % 5])
  }
}

test "two units that meet share exactly one face" {
  for first in all_units {
    for second in all_units.filter(other => meet(first, other)) {
      expect Face.all.count(face => face.units().has(first) and face.units().has(second)) == 1
    }
  }
}

test "the player's numbers run from 1 to 30" {
  unit = each(all_units)
  expect unit_numbered(number_of(unit)) == unit
  expect unit_numbered(1) == 0
  expect unit_numbered(0) is none
  expect unit_numbered(31) is none
}
