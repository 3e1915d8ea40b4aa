// A colored ball, and the one way to change it: swapping the two colors along a chain.
import ./shape { Face, Unit, meet, share_a_corner, unit_count }

pub table Color | letter: u8 {
  red           | 'R'
  green         | 'G'
  blue          | 'B'
  yellow        | 'Y'
  purple        | 'P'
}

// A letter is enough to tell a unit's color.
claim every first: Color, second: Color { (first.letter == second.letter) == (first == second) }

pub type Colors = [Color; unit_count]

pub type Ball { pub readonly colors: Colors, pub readonly glued: [Bool; unit_count] }
  claim has_distinct_corners(@colors)

pub spec fn has_distinct_corners(colors: Colors) -> Bool {
  every first: Unit, second: Unit {
    if share_a_corner(first, second) { colors[first] != colors[second] }
  }
}

// The corner rule as the player sees it, by the table of faces: going around a face, no color comes
// twice in a row.
pub proof fn Ball.neighbors_differ(self, face: Face) {
  claim every side in 0..5 {
    @colors[face.units()[side]] != @colors[face.units()[(side + 1) % 5]]
  }

  shape.is_a_dodecahedron()
}

// Returns none if two units of one color would meet at a corner.
pub fn Ball.of(colors: Colors, glued: [Bool; unit_count]) -> Ball? {
  claim (result is not none) == has_distinct_corners(colors)
  claim if result is some(ball) { ball.colors == colors and ball.glued == glued }

  for first in 0..unit_count {
    for second in 0..unit_count {
      if meet(first, second) and colors[first] == colors[second] { return none }
    }
  }

  Ball { colors, glued }
}

// The player's move: a unit, and the color that it's to become.
pub data Swap { unit: Unit, color: Color }

pub type Refusal = same_color | glued(Unit)

// Whether `unit` has one of the two colors that the swap exchanges.
spec fn Ball.has_either_color(self, swap: Swap, unit: Unit) -> Bool {
  [@colors[swap.unit], swap.color].has(@colors[unit])
}

// The code's own test of that. It's kept apart from the spec's, so that one slip can't change both.
fn Ball.is_in_pair(self, swap: Swap, unit: Unit) -> Bool {
  claim result == @has_either_color(swap, unit)

  @colors[unit] == @colors[swap.unit] or @colors[unit] == swap.color
}

// Whether the units have the swap's two colors, and each is joined to the picked unit through
// others that come before it.
pub spec fn Ball.is_joined(self, swap: Swap, units: [Unit]) -> Bool {
  units.size > 0
    and units[0] == swap.unit
    and (every unit in units { @has_either_color(swap, unit) })
    and every later in 1..units.size {
      any earlier in 0..later { share_a_corner(units[earlier], units[later]) }
    }
}

// Whether the units include all that meet `member` and have one of the swap's two colors.
spec fn Ball.has_links_of(self, swap: Swap, units: [Unit], member: Unit) -> Bool {
  every other: Unit {
    if share_a_corner(member, other) and @has_either_color(swap, other) { units.has(other) }
  }
}

// Whether no unit of the swap's two colors meets these units without being one of them.
pub spec fn Ball.is_whole(self, swap: Swap, units: [Unit]) -> Bool {
  every member in units { @has_links_of(swap, units, member) }
}

// The units that the swap would change, starting with the picked one.
pub fn Ball.chain(self, swap: Swap) -> List<Unit> {
  claim terminates
  claim never panics
  claim @is_joined(swap, result) and @is_whole(swap, result)
  claim result.all_distinct(unit => unit)

  var chain: List<Unit> = [swap.unit], done = 0
  while done < chain.size {
    decreases unit_count - done
    invariant 0 <= done <= chain.size <= unit_count
    invariant @is_joined(swap, chain) and chain.all_distinct(unit => unit)

    // The first `done` members already have all their links in the chain.
    invariant every at in 0..done { @has_links_of(swap, chain, chain[at]) }

    member = chain[done]
    for other in 0..unit_count {
      invariant @is_joined(swap, chain) and chain.all_distinct(unit => unit)
      invariant every seen in 0..other {
        if share_a_corner(member, seen) and @has_either_color(swap, seen) { chain.has(seen) }
      }

      if @is_in_pair(swap, other) and meet(member, other) and not chain.has(other) {
        chain.push(other)
        proof pigeonhole_in_range(chain, unit => unit, 0, unit_count)
      }
    }

    done += 1
  }

  chain
}

// Why the swap isn't legal, or none if it is.
pub fn Ball.refusal(self, swap: Swap) -> Refusal? {
  // The reason that's given is true.
  claim (result == :same_color) == (swap.color == @colors[swap.unit])
  claim if result is some(:glued(unit)) { @glued[unit] and @chain(swap).has(unit) }

  if swap.color == @colors[swap.unit] { return :same_color }
  :glued(try @chain(swap).first_where(unit => @glued[unit]))
}

// Every legal swap. A chain appears once for each of its units.
pub fn Ball.legal_swaps(self) -> List<Swap> {
  shape.all_units
    .flat_map(unit => Color.all.map(color => Swap { unit, color }))
    .filter(swap => @refusal(swap) is none)
}

// The ball after the swap, or none if the swap isn't legal.
pub fn Ball.after(self, swap: Swap) -> Ball? {
  // A swap is refused only if it names the unit's own color, or if its chain has a glued unit.
  claim (result is none)
    == (swap.color == @colors[swap.unit] or any unit in @chain(swap) { @glued[unit] })

  // The whole chain trades its two colors, and every other unit keeps its own.
  claim if result is some(next) {
    every unit: Unit {
      if not @chain(swap).has(unit) {
        next.colors[unit] == @colors[unit]
      } else if @colors[unit] == swap.color {
        next.colors[unit] == @colors[swap.unit]
      } else {
        next.colors[unit] == swap.color
      }
    }
  }

  claim if result is some(next) { next.keeps_glue_of(self) }

  if @refusal(swap) is not none { return none }

  var colors = @colors
  chain = @chain(swap)
  for at, unit in chain {
    invariant every each_unit: Unit {
      colors[each_unit]
        == if not chain[..at].has(each_unit) {
          @colors[each_unit]
        } else if @colors[each_unit] == swap.color {
          @colors[swap.unit]
        } else {
          swap.color
        }
    }

    colors[unit] = if @colors[unit] == swap.color { @colors[swap.unit] } else { swap.color }
  }

  Ball { colors, glued: @glued }
}

// A preview marks the chain, so it marks every unit that the swap changes and no other.
pub proof fn Ball.chain_is_what_changes(self, swap: Swap, unit: Unit) {
  claim if @after(swap) is some(next) {
    @chain(swap).has(unit) == (next.colors[unit] != @colors[unit])
  }
}

// Whether the same units are glued as on the earlier ball, and they still have the same colors.
pub spec fn Ball.keeps_glue_of(self, earlier: Ball) -> Bool {
  @glued == earlier.glued and every unit: Unit {
    if @glued[unit] { @colors[unit] == earlier.colors[unit] }
  }
}

// The swap that takes this one back, once it's been made.
pub fn Ball.reverse_of(self, swap: Swap) -> Swap {
  Swap { unit: swap.unit, color: @colors[swap.unit] }
}

pub proof fn Ball.swap_is_reversible(self, swap: Swap) {
  claim if @after(swap) is some(next) { next.after(@reverse_of(swap)) == self }

  if @after(swap) is some(next) {
    back = @reverse_of(swap)
    there = @chain(swap)
    again = next.chain(back)

    // The same units have the two colors before and after, so both swaps find the same chain.
    prove every unit: Unit {
      next.has_either_color(back, unit) == @has_either_color(swap, unit)
    }

    @whole_covers_joined(swap, there, again, again.size)
    @whole_covers_joined(swap, again, there, there.size)
  }
}

// A whole chain through the picked unit has every unit that's joined to that one.
proof fn Ball.whole_covers_joined(self, swap: Swap, whole: [Unit], joined: [Unit], count: Int) {
  require @is_whole(swap, whole) and whole.has(swap.unit)
  require @is_joined(swap, joined) and 0 <= count <= joined.size
  claim every at in 0..count { whole.has(joined[at]) }

  if count > 0 { @whole_covers_joined(swap, whole, joined, count - 1) }
}

pub fn Ball.shows(self, face: Face, color: Color) -> Bool {
  claim result == any unit in face.units() { @colors[unit] == color }

  face.units().any(unit => @colors[unit] == color)
}

pub fn Ball.missing_colors(self, face: Face) -> List<Color> {
  claim every color: Color { result.has(color) == not @shows(face, color) }

  Color.all.filter(color => not @shows(face, color))
}

pub fn Ball.shows_all_colors(self, face: Face) -> Bool {
  claim result == every color: Color { @shows(face, color) }

  Color.all.all(color => @shows(face, color))
}

pub fn Ball.wrong_faces(self) -> List<Face> {
  claim every face: Face { result.has(face) == not @shows_all_colors(face) }

  Face.all.filter(face => not @shows_all_colors(face))
}

pub fn Ball.is_solved(self) -> Bool {
  claim result == every face: Face { @shows_all_colors(face) }

  Face.all.all(face => @shows_all_colors(face))
}

// Whether exactly `count` legal swaps can lead to a solved ball.
pub spec fn Ball.is_solvable_in(self, count: Int) -> Bool {
  decreases count

  if count <= 0 { return count == 0 and @is_solved() }
  any swap: Swap {
    @after(swap) is some(next) and next.is_solvable_in(count - 1)
  }
}
