# Reviews

## 2027-01-08, at 5737cbb

### Bug: a save that's copied over a running game's file is overwritten without a word

    printf '2g\n12y\n24b\n' | tmp/main --ball 1 --save other.sav     # wins easy 1
    (sleep 1; cp other.sav game.sav; echo skip) | tmp/main --ball 5 --save game.sav
    echo record | tmp/main --save game.sav

**Right answer.** The second game stops at `skip` with exit code 1, and game.sav keeps the win on easy 1.
NOTES.md: "If something else has taken its name, saving fails, so that another game's record isn't
overwritten." That's what happens with `mv` in place of `cp`.

**What it did.** It answered `skip` and exited with 0. The record in game.sav is then `easy 5: skipped`
and `Balls solved: 0. Without hints: 0.` Someone who restores a backup, or brings a save from another
computer, with a game still open has to copy it again, and has lost those wins if that copy is gone.

### For the owner to decide
Each of these was seen. None is counted as a bug, but each could hurt a player.
1. **A save that's removed or damaged during a game is only made again by a change.** Resume a save with
   wins, remove or empty the file, and type `quit`. The game says `Goodbye.` and exits with 0, though it
   held the last copy of the record. The next run has no wins, or refuses the file. Should leaving save
   again, or warn?
2. **A mistyped `--ball` throws away the game in progress.** After two swaps on easy 1,
   `--ball 11 --save FILE` replaces them before the greeting, and doesn't say so. README.md gives this rule.
3. **`skip` on a won ball says `Skipped easy 1.`, but `record` lists just the win.** This is NOTES.md's
   open question. A ball that's set aside to beat its score can't be told from the other wins later.
4. **A hard link to a save is left behind by the first change.** That name then opens the older game and
   record, with no warning. Symbolic links work.
5. **A forged win is accepted,** as README.md says. With one byte and the checksum changed, `record`
   lists `easy 1: 1 swap, 2 under par`, which no play can reach.

### Tried, with nothing else found
- About 17,000 random commands against a separate model of the chains, captions, wrong faces, previews,
  counts, record, `next` and `skip`. The games were killed and resumed along the way, and answered as
  unbroken ones did. Half began in the build from before `skip`, whose saves opened unchanged.
- Easy balls 1 to 4,506 have no shortcut. Hard balls 1 to 941 were each dealt within 1.5 s. Following
  hints solved hard balls 1 to 508 within par. After 1,000 random tries at a swap on each of 397 hard
  balls, no hint took over 0.3 s or promised over 21 swaps.
- Ball 0, the largest number and one past it, odd commands and options, the program piped into itself,
  a save as its own input, closed streams, and the inks on a terminal, with and without NO_COLOR.
- A save cut at every length, doubled, and changed at every byte: all refused and left alone. With the
  checksum mended after each change, none made it panic.
- Odd, long and non-UTF-8 file names; chained, dangling and looping links; and the file, its link or its
  folder moved during a game.
- 80 kills at random moments, and 60 races of four games for one new file.

## 2027-01-08, at cff0717: a second review
The code is the same, so the bug and the five questions above are still open.

### Bug: a save that's moved into place while the game is saving is overwritten without a word

    printf '2g\n12y\n24b\n' | tmp/main --ball 1 --save other.sav     # wins easy 1
    (sleep 0.2; mv other.sav game.sav) &
    printf '2g\nundo\n%.0s' $(seq 1000) | tmp/main --ball 1 --save game.sav > /dev/null
    echo record | tmp/main --save game.sav

**Right answer.** The second game stops with exit code 1, and game.sav keeps the win on easy 1.
NOTES.md: "If something else has taken its name, saving fails, so that another game's record isn't
overwritten." Unlike `cp` above, this breaks the rule even if it means only a rename.

**What it did.** In 9 runs of 20, it played to the end and exited with 0. The record was then
`Balls solved: 0. Without hints: 0.`, and no copy of the win was left. The other 11 runs were right.
It also happened with a single `skip`, when the disk's sync was slowed to 2 s and `mv` came during it.
A save takes about 0.5 ms here, so someone who plays by hand is unlikely to meet this.

### For the owner to decide
Each of these was seen, and none is counted as a bug.
1. **Running the same command again can throw away the game in progress.** Start with
   `--ball 1 --save FILE`, type `skip` and `18g`, and leave. The same command then deals easy 1 afresh,
   and the swap on easy 2 is gone. This is question 2 above, but it needs no mistyping.
2. **A game can wait in silence where README.md says that it's refused.** With one game stalled for 25 s
   in the save that makes a new file, a second game on that file printed nothing for 24 s. It then
   stopped with `can't save it: it already exists`. Nothing was lost. Should it give up sooner?
3. **The build from before `skip` calls today's saves damaged,** even one with no ball skipped:
   `it isn't a whole saved game`. It leaves the file alone, but a player with both builds might delete it.
4. **Replacing the save with an identical copy ends the game,** as a tool that syncs folders might do.
   After `cp FILE x; mv x FILE`, a winning swap got `can't save it: it already exists`. That follows
   NOTES.md, but the message doesn't tell the player what happened.

### Tried, with nothing else found
- 2,933 runs of the built program under strace, each with one fault at one system call while opening,
  saving, reading or printing: three kinds of error, or SIGKILL, SIGINT, SIGTERM or SIGHUP. On new and
  existing files, no answered change was lost, the next game started, and its save left no hidden file.
- File permissions, without root's power to bypass them: unreadable and read-only files and folders, and
  a save made read-only during a game. Each worked, or was refused with the file intact. Mode 600 is kept.
- A folder, a pipe, a link or a copy under the hidden file's name. Disks that lack a folder sync, modes
  or a rename that won't replace, all faked by strace, save as usual. One that lacks locks is refused.
- A real terminal: Ctrl-Z, `bg` and `fg`, Ctrl-C, Ctrl-D within a line, Ctrl-S for 35 s, pasted lines and
  odd values of TERM. Also non-blocking pipes, a stalled reader and a byte-order mark.
- All 99,999 easy balls that `new` can pick, 3,000 medium ones and 997 hard ones above 999. No two of a
  level were alike. Each diagram had all 30 units, a rim that agreed, distinct corners and the right
  number of glued units. The slowest deal took 1.7 s.
- Medium balls 1 to 1,500 have no shortcut, by a separate exhaustive search. Following hints solved all
  3,000 within par. It also solved 100 easy and 100 medium balls, after 600 random tries at a swap on
  each, within 16 swaps.
- With `--save`: 5,000 skips, a game of 11,516 swaps, and 2,000 hints. Each averaged under 5 ms a command.
