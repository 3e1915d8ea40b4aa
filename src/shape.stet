// The shape of the ball: a dodecahedron, with a paper unit along each of its 30 edges.

pub const unit_count = 30

// Units count from 0 in the code. The player's numbers for them count from 1.
pub type Unit = Int where 0 <= it < unit_count

pub const all_units: List<Unit> = List.filled_by(unit_count, index => Unit(index))

pub fn number_of(unit: Unit) -> Int { unit + 1 }

pub fn unit_numbered(number: Int) -> Unit? {
  if 1 <= number <= unit_count { number - 1 } else { none }
}

// Corners 0 to 4 surround the front face, 5 to 14 lie on the rim, and 15 to 19 surround the back
// face.
pub type Corner = Int where 0 <= it < 20

// The two corners that each unit joins.
pub const ends: [(Corner, Corner); unit_count] = [
  // around the front face
  (0, 1),
  (1, 2),
  (2, 3),
  (3, 4),
  (4, 0),
  // from there to the rim
  (0, 5),
  (1, 7),
  (2, 9),
  (3, 11),
  (4, 13),
  // along the rim
  (5, 6),
  (6, 7),
  (7, 8),
  (8, 9),
  (9, 10),
  (10, 11),
  (11, 12),
  (12, 13),
  (13, 14),
  (14, 5),
  // from the rim to the back face
  (6, 15),
  (8, 16),
  (10, 17),
  (12, 18),
  (14, 19),
  // around the back face
  (15, 16),
  (16, 17),
  (17, 18),
  (18, 19),
  (19, 15),
]

pub spec fn touches(unit: Unit, corner: Corner) -> Bool {
  ends[unit].0 == corner or ends[unit].1 == corner
}

// The rules are stated with this and the code uses `meet`, so that one slip can't change both.
pub spec fn share_a_corner(first: Unit, second: Unit) -> Bool {
  first != second and any corner: Corner { touches(first, corner) and touches(second, corner) }
}

// Whether these are two different units that share a corner.
pub fn meet(first: Unit, second: Unit) -> Bool {
  claim result == share_a_corner(first, second)

  (a, b) = ends[first]
  (c, d) = ends[second]
  first != second and (a == c or a == d or b == c or b == d)
}

// Each face has the numbers of its units, in order around it.
pub table Face | numbers: [Int; 5] {
  a            | [1, 2, 3, 4, 5]
  b            | [1, 6, 11, 12, 7]
  c            | [2, 7, 13, 14, 8]
  d            | [3, 8, 15, 16, 9]
  e            | [4, 9, 17, 18, 10]
  f            | [5, 10, 19, 20, 6]
  g            | [26, 21, 12, 13, 22]
  h            | [27, 22, 14, 15, 23]
  i            | [28, 23, 16, 17, 24]
  j            | [29, 24, 18, 19, 25]
  k            | [30, 25, 20, 11, 21]
  l            | [26, 27, 28, 29, 30]
}

pub fn Face.units(self) -> [Unit; 5] {
  [a, b, c, d, e] = @numbers
  [Unit(a - 1), Unit(b - 1), Unit(c - 1), Unit(d - 1), Unit(e - 1)]
}

// The tables describe one closed surface of pentagons, three to a corner.
pub proof fn is_a_dodecahedron() {
  // Each unit joins two corners, and each corner has three units.
  claim every unit: Unit { ends[unit].0 != ends[unit].1 }
  claim every corner: Corner { ends.count(((a, b)) => a == corner or b == corner) == 3 }

  // Each face is a ring of five units.
  claim every face: Face {
    every side in 0..5 {
      meet(face.units()[side], face.units()[(side + 1) % 5])
        and not meet(face.units()[side], face.units()[(side + 2) % 5])
    }
  }

  // Each unit lies between two faces.
  claim every unit: Unit { Face.all.count(face => face.units().has(unit)) == 2 }

  // The ball is in one piece.
  claim every later in 1..unit_count {
    any earlier in 0..later { meet(earlier, later) }
  }
}
