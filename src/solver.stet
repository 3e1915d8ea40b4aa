// Looks for a short way to solve a ball. It's a beam search: after each swap it keeps only the
// balls that lack the fewest colors, so it can miss the shortest way, or find none.
import ./ball { Ball, Color, Colors, Swap }
import ./scramble { Scramble }
import ./shape { Face }

// This search decides which scrambles are dealt, so tuning it changes some numbered balls.
const beam_width = 200

// A ball that the search has reached, and the reverse of each swap that led there.
type Trial { ball: Ball, faults: Int, reversals: List<Swap> }

// Returns the ball as a scramble of at most `max_swaps` swaps, if the search finds one.
pub fn solve(start: Ball, max_swaps: Size) -> Scramble? {
  claim if result is some(found) { found.ball() == start and found.size() <= max_swaps }

  var beam: List<Trial> = [Trial { ball: start, faults: count_faults(start), reversals: [] }]
  var seen = Set.of([start.colors])
  for _ in 0..max_swaps {
    if (try beam.first()).faults == 0 { break }
    beam = advance(beam, edit seen)
  }

  best = try beam.first()
  if not best.ball.is_solved() { return none }

  var scramble = Scramble(best.ball)
  for reversal in reverse best.reversals { _ = scramble.swap(reversal) }
  if scramble.ball() != start or scramble.size() > max_swaps {
    panic("the search's swaps lead back to its start")
  }

  scramble
}

// The best of the unseen balls that are one swap further on, best first.
fn advance(beam: [Trial], edit seen: Set<Colors>) -> List<Trial> {
  var next = List<Trial>()
  for trial in beam {
    for unit in shape.all_units {
      for color in Color.all {
        swap = Swap { unit, color }
        ball = trial.ball.after(swap) else continue
        if seen.has(ball.colors) { continue }
        seen.add(ball.colors)
        next.push(Trial {
          ball,
          faults: count_faults(ball),
          reversals: trial.reversals + [trial.ball.reverse_of(swap)],
        })
      }
    }
  }

  next.sort_by_int(trial => trial.faults)
  next.truncate(beam_width)
  next
}

fn count_faults(ball: Ball) -> Int {
  Face.all.sum(face => Color.all.count(color => not ball.shows(face, color)))
}
