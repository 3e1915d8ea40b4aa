# Notes

## Open questions about the spec
None.

## Rules that must always hold
1. The three units at a corner always have three different colors.
2. A glued unit never changes color.
3. A swap changes the whole chain through the unit that I picked, and nothing else. It's the chain
   that the preview showed me.
4. Every ball can be solved, because it was scrambled from a solved one by legal swaps.
5. A unit that's shown twice has the same color in both places.
6. The faces that are listed as wrong are exactly those that lack a color, and I win when there are
   none.
7. After I resume, every command is answered just as if I'd never left, apart from which ball a
   random `new` picks.
8. A win in my record is one that I made, and it's never lost or made worse. A win on a hinted ball
   is never entered as one without hints.
9. However the program is stopped, my file opens again, with every change whose answer I saw. When I
   leave with exit code 0, it holds my game and my record even if it was removed or cut meanwhile.
10. `next` and `skip` never deal a ball that's skipped.
11. Every save that an earlier version wrote still opens. One from before there was `skip` has no ball
    skipped.
12. No option throws away a game in progress.
13. Saving never overwrites contents that this game didn't read or write, apart from README.md's limit.

## Other rules
- Refused swaps, previews and hints don't count as swaps, and undo takes one off the count.
- A solved ball doesn't end the program, and can still be swapped.
- The line that announces a win says "with hints" if the ball is hinted now, even if the record has
  an earlier win on it without hints.
- `new` keeps the current level unless another is named. So does `--ball` with a saved game.
- `new`, `next` and `skip` leave any game, even one in progress, and its swaps aren't kept.
- `record` lists each won or skipped ball once, by level and then by number.
- `skip` on a ball that has a win gives the usual answer, as in `Skipped easy 1. Here's a new ball.`
- Commands can be in either case. A line that isn't a command gets a one-line answer on standard
  output, and the game goes on.
- `quit` and the end of the input both exit with 0, and a bad option exits with 2. Input that can't be
  read or output that can't be written ends the game at once with 1, or quietly with 141 if a pipe's
  reader has left.
- A missing save file is made before the greeting. One that's empty or cut short at the start is
  refused, as is one whose game legal swaps couldn't have reached. A killed game doesn't block the next.
- A game that's refused or stopped because of its file names it on standard error, and exits with 1
  without printing that answer or `Goodbye.`
- Each save replaces the file, so a hard link keeps the older save. A kill can leave a hidden file beside
  it, which the next save removes.
- Resuming doesn't write to the save file, and nor does leaving if the save is whole. A command that
  changes nothing doesn't look at the file, apart from `quit`.
- If the file has other contents and another running game has it too, the message is
  `something else has changed it`. If only the second is so, it's `another game is using it`.
