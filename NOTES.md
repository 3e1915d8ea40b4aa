# Notes

## Open questions about the spec
- It doesn't say what a glued unit does to a chain that runs through it. Swapping the rest of the
  chain could put two equal colors at a corner, so the whole swap is refused.
- It doesn't say how the ball is flattened. Here it's opened into a front and a back half, so the
  ten units around its rim are the ones that are shown twice.
- It doesn't mention par. Here it's the length of the scramble, and 5 of hard balls 1 to 300 can be
  solved in 7 swaps and not 8, as 102 is by `7b`, `4y`, `19b`, `10g`, `16y`, `4p` and `23g`. Should
  par be the fewest possible? That needs an exhaustive search, and would change those numbered balls.
- It doesn't say what to do after a win. Here the ball can still be swapped, which can take the win
  away until that swap is undone. The alternative is to refuse further swaps.

## Rules that must always hold
1. The three units at a corner always have three different colors.
2. A glued unit never changes color.
3. A swap changes the whole chain through the unit that I picked, and nothing else. It's the chain
   that the preview showed me.
4. Every ball can be solved, because it was scrambled from a solved one by legal swaps.
5. A unit that's shown twice has the same color in both places.
6. The faces that are listed as wrong are exactly those that lack a color, and I win when there are
   none.

## Other rules
- Refused swaps, previews and hints don't count as swaps, and undo takes one off the count.
- A solved ball doesn't end the program.
- A hint's solution isn't always the shortest.
- `new` keeps the current level unless another is named.
- Commands can be in either case. A line that isn't a command gets a one-line answer on standard
  output, and the game goes on.
- The end of the input ends the game as `quit` does, with exit code 0. A bad option exits with 2, and
  input that can't be read with 1. Nothing is saved.
- Output that can't be written ends the game at once, with exit code 1. If a pipe's reader has left,
  it ends quietly with 141.
