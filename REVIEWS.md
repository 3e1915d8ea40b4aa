# Reviews

## 2027-01-08, at 5737cbb

### Bug: a save that's copied over a running game's file is overwritten without a word

    printf '2g\n12y\n24b\n' | tmp/main --ball 1 --save other.sav     # wins easy 1
    (sleep 1; cp other.sav game.sav; echo skip) | tmp/main --ball 5 --save game.sav
    echo record | tmp/main --save game.sav

**Right answer.** The second game stops at `skip` with exit code 1, and game.sav keeps the win on easy 1.
NOTES.md: "If something else has taken its name, saving fails, so that another game's record isn't
overwritten." That's what happens with `mv` in place of `cp`.

**What it did.** It answered `skip` and exited with 0. The record in game.sav is then `easy 5: skipped`
and `Balls solved: 0. Without hints: 0.` Someone who restores a backup, or brings a save from another
computer, with a game still open has to copy it again, and has lost those wins if that copy is gone.

### For the owner to decide
Each of these was seen. None is counted as a bug, but each could hurt a player.
1. **A save that's removed or damaged during a game is only made again by a change.** Resume a save with
   wins, remove or empty the file, and type `quit`. The game says `Goodbye.` and exits with 0, though it
   held the last copy of the record. The next run has no wins, or refuses the file. Should leaving save
   again, or warn?
2. **A mistyped `--ball` throws away the game in progress.** After two swaps on easy 1,
   `--ball 11 --save FILE` replaces them before the greeting, and doesn't say so. README.md gives this rule.
3. **`skip` on a won ball says `Skipped easy 1.`, but `record` lists just the win.** This is NOTES.md's
   open question. A ball that's set aside to beat its score can't be told from the other wins later.
4. **A hard link to a save is left behind by the first change.** That name then opens the older game and
   record, with no warning. Symbolic links work.
5. **A forged win is accepted,** as README.md says. With one byte and the checksum changed, `record`
   lists `easy 1: 1 swap, 2 under par`, which no play can reach.

### Tried, with nothing else found
- About 17,000 random commands against a separate model of the chains, captions, wrong faces, previews,
  counts, record, `next` and `skip`. The games were killed and resumed along the way, and answered as
  unbroken ones did. Half began in the build from before `skip`, whose saves opened unchanged.
- Easy balls 1 to 4,506 have no shortcut. Hard balls 1 to 941 were each dealt within 1.5 s. Following
  hints solved hard balls 1 to 508 within par. After 1,000 random tries at a swap on each of 397 hard
  balls, no hint took over 0.3 s or promised over 21 swaps.
- Ball 0, the largest number and one past it, odd commands and options, the program piped into itself,
  a save as its own input, closed streams, and the inks on a terminal, with and without NO_COLOR.
- A save cut at every length, doubled, and changed at every byte: all refused and left alone. With the
  checksum mended after each change, none made it panic.
- Odd, long and non-UTF-8 file names; chained, dangling and looping links; and the file, its link or its
  folder moved during a game.
- 80 kills at random moments, and 60 races of four games for one new file.
