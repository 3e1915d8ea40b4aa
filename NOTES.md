# Notes

## Open questions about the spec
- It doesn't say what a glued unit does to a chain that runs through it. Swapping the rest of the
  chain could put two equal colors at a corner, so the whole swap is refused.
- It doesn't say how the ball is flattened. Here it's opened into a front and a back half, so the
  ten units around its rim are the ones that are shown twice.

## Rules that must always hold
1. The three units at a corner always have three different colors.
2. A glued unit never changes color.
3. A swap changes the whole chain through the unit that I picked, and nothing else. It's the chain
   that the preview showed me.
4. Every ball can be solved, because it was scrambled from a solved one by legal swaps.
5. A unit that's shown twice has the same color in both places.
6. The faces that are listed as wrong are exactly those that lack a color, and I win when there are
   none.
