// A ball together with the reason why it can be solved: the legal swaps that led to it from a
// solved one.
import ./ball { Ball, Colors, Swap }
import ./shape { unit_count }

// One swap away from the solved ball, and the swap that takes it back.
data Step { ball: Ball, forward: Swap, back: Swap }

pub type Scramble { pub readonly solved: Ball, steps: List<Step> }
  claim @solved.is_solved()
  claim every at in 0..@steps.size {
    ball_at(@solved, @steps, at).after(@steps[at].forward) == @steps[at].ball
  }
  claim every at in 0..@steps.size {
    @steps[at].ball.after(@steps[at].back) == ball_at(@solved, @steps, at)
  }
  // So a save only needs the forward swaps.
  claim every at in 0..@steps.size {
    @steps[at].back == ball_at(@solved, @steps, at).reverse_of(@steps[at].forward)
  }

// The ball after the first `count` steps.
fn ball_at(solved: Ball, steps: [Step], count: Size) -> Ball {
  require count <= steps.size

  if count == 0 { solved } else { steps[count - 1].ball }
}

pub fn Scramble.new(solved: Ball) -> Scramble {
  require solved.is_solved()
  claim result.ball() == solved and result.size() == 0

  Scramble { solved, steps: [] }
}

pub fn Scramble.ball(self) -> Ball { ball_at(@solved, @steps, @steps.size) }

// The number of swaps that lead back to the solved ball.
pub fn Scramble.size(self) -> Size { @steps.size }

// Whether the way back passes through `ball`, with `count` swaps still to go.
pub spec fn Scramble.solves(self, ball: Ball, count: Int) -> Bool {
  0 <= count <= @steps.size and ball_at(@solved, @steps, count) == ball
}

// Whether it passes through `ball` with fewer than `count` swaps to go.
pub spec fn Scramble.beats(self, ball: Ball, count: Int) -> Bool {
  any fewer in 0..count { @solves(ball, fewer) }
}

pub proof fn Scramble.is_solvable(self) {
  claim @ball().is_solvable_in(@size())

  @leads_back(@steps.size)
}

proof fn Scramble.leads_back(self, count: Size) {
  require count <= @steps.size
  claim ball_at(@solved, @steps, count).is_solvable_in(count)

  if count > 0 { @leads_back(count - 1) }
}

// The first of the swaps that lead back, or none if there are none left.
pub fn Scramble.way_back(self) -> Swap? {
  claim (result is none) == (@size() == 0)
  claim if result is none { @ball().is_solved() }
  claim if result is some(back) {
    @ball().after(back) is some(next) and next.is_solvable_in(@size() - 1)
  }

  proof @leads_back(max(@steps.size - 1, 0))
  @steps.last()?.back
}

// Makes the swap, or returns false if it isn't legal. One that takes back the latest swap shortens
// the way back.
pub fn Scramble.swap(edit self, swap: Swap) -> Bool {
  claim result == ((old self).ball().after(swap) is not none)
  claim @ball() == ((old self).ball().after(swap) else (old self).ball())
  claim if (old self).way_back() == swap { result and @size() == (old self).size() - 1 }

  before = @ball()
  ball = before.after(swap) else return false
  if @steps.size > 0 and ball == ball_at(@solved, @steps, @steps.size - 1) {
    _ = @steps.pop()
  } else {
    proof before.swap_is_reversible(swap)
    @steps.push(Step { ball, forward: swap, back: before.reverse_of(swap) })
  }

  true
}

// Switches to the shortest way back that any of the others has from this ball, if it's shorter.
pub fn Scramble.shorten_by(edit self, others: [Scramble]) {
  claim @ball() == (old self).ball() and @size() <= (old self).size()
  claim every other in others { not other.beats(@ball(), @size()) }

  ball = @ball()
  for other in others {
    if other.up_to(ball) is some(shortcut) and shortcut.size() < @size() { self = shortcut }
  }
}

// This scramble as it was when it first reached `ball`, or none if it never did.
fn Scramble.up_to(self, ball: Ball) -> Scramble? {
  claim if result is some(part) {
    part.ball() == ball and not @beats(ball, part.size())
  } else {
    not @beats(ball, @size() + 1)
  }

  for count in 0..@steps.size + 1 {
    if ball_at(@solved, @steps, count) == ball {
      return Scramble { solved: @solved, steps: @steps[..count] }
    }
  }

  none
}

// A scramble as it's saved: the solved ball and the swaps, without the balls that they led through.
pub data SavedScramble { colors: Colors, glued: [Bool; unit_count], swaps: List<Swap> }

pub spec fn Scramble.is_saved_as(self, saved: SavedScramble) -> Bool {
  saved.colors == @solved.colors
    and saved.glued == @solved.glued
    and saved.swaps.size == @steps.size
    and every at, step in @steps { saved.swaps[at] == step.forward }
}

pub fn Scramble.saved(self) -> SavedScramble {
  claim @is_saved_as(result)

  swaps = @steps.map(step => step.forward)
  SavedScramble { colors: @solved.colors, glued: @solved.glued, swaps }
}

// Returns none unless the ball is solved and every swap is legal.
pub fn Scramble.restore(saved: SavedScramble) -> Scramble? {
  claim every original: Scramble {
    if original.is_saved_as(saved) { result == original }
  }

  solved = try Ball.of(saved.colors, saved.glued)
  if not solved.is_solved() { return none }

  var steps = List<Step>()
  for done, swap in saved.swaps {
    invariant every original: Scramble {
      if original.is_saved_as(saved) { steps == original.steps[..done] }
    }

    before = ball_at(solved, steps, steps.size)
    proof before.swap_is_reversible(swap)
    steps.push(Step { ball: try before.after(swap), forward: swap, back: before.reverse_of(swap) })
  }

  Scramble { solved, steps }
}
