# Reviews

## 2027-01-07, at 7868652
No bug found.

### What I tried
All of it was on the built program, in a pseudo-terminal.
- About 170,000 random keys, singly and in bursts, in small letters and capitals: playing, planning,
  undo, retry, changing the level, and skipping or leaving while the last trucks roll. I compared
  21,000 screens with a separate model: the score and best, the line, the deck, the gauges, the
  preview, the plan's table and the status. They all agreed. That covered every bridge, random levels
  up to the last, 24 to 50 rows, and `NO_COLOR`.
- The keys of the ticket's eight cases, Enter twice, and the help, the safe sequence, a small terminal
  and a stopped process while the last trucks roll. The shift always went on, and counted.
- Replacing a plan and trying to get it back, resizing with a plan open, three terminals' codes for
  Home and End, the keypad's Enter, a paste, odd characters, bad options and no terminal.
- Starting levels 1 to 329, and the largest numbers. Each was made, and no line had over 21 trucks.

### For the owner to decide
README.md or NOTES.md allows each of these, but a player could be caught out.
1. **A plan can be lost with one key, and can't be got back.** On level 1, `tahhhaahhhaat` leaves a
   plan that scores 17 of 17. After `n`, `p` and `t`, it's all holds. Real moves overwrite it too: with
   that plan, type `aaa`, `r` and `t`, and it overloads gauge A. Undo doesn't restore it either. On a
   late level, a plan has about 80 moves. Should each level keep its plan, as it keeps its best score?
2. **Nothing in the status warns of an overload while the last trucks roll.** On level 2, after
   `ahhhhhahhahhhaahhhhhhhhda`, it says "The last trucks are rolling across. Enter skips the wait.",
   three beats before an overload that only the preview shows. Enter then ends the shift with 17.
   Leaving by `r` or `n` records 17 too, and the player never hears that the `6!` didn't get across.
   This bears on the open question in NOTES.md.
3. **Quitting forgets every best score and the plan.** `q` doesn't ask, and it's next to `a`.
4. **A target can be well short of the best score.** On level 22,
   `hhhhhhhhhhhhhahhhhhhhhhhhahhhahhaahahhaahaahhaaahhahaaahhahha` and Enter gets every truck across,
   for "Score 81 of 69". So three stars don't always mean that there's nothing left to gain.

### Noticed
While planning, a reading of -100 or less touches the word beside it. On level 17, `taaaaaa` shows
`-102limit 44` for gauge B. The number is right.

## 2027-01-07, at 2991cff, a second review
No bug found. I looked where the review above didn't, and its four questions still stand.

### What I tried
- **Games that random keys don't find.** With a separate model, I searched every way to play 56
  levels, among them all of 1 to 21, for the best score and the lowest reading. The built game gave
  each of those best scores for its keys. On levels 1 to 21, the target is the best possible score.
- **Levels 1 to 50,000,** through a caller that isn't committed. By the model, each known sequence is
  safe and earns its target. No two levels are the same, and no line has over 21 trucks. I planned
  and won the longest shift, of 109 beats on level 20111, in the built game.
- **The terminal,** in tmux. `q`, Ctrl-C, SIGTERM, SIGHUP, SIGINT and SIGQUIT each put it back as it
  was, and closing it ends the game. Ctrl-Z and `fg` lose nothing in the plan, the help or the safe
  sequence, or while the last trucks roll. Clicks, the wheel, focus reports and a terminal's replies
  make no move. I also tried odd `TERM`s, `LC_ALL=C`, and sizes from 0 by 0 to 500 by 200.
- **The safe sequence,** watched to its end on levels 1 to 12, with the game's keys pressed during it.
  Each scored its target, and left the game under it alone.
- **A long session,** of 72,000 keys and 500 changes of level. The game stayed under 3 MB, and uses no
  processor time while it waits.

### For the owner to decide
1. **The preview's numbers can run together in a real game.** On level 8, after `ahdaaahahhdhaa`, gauge
   B's row for an admit begins `-56-100 -66`. Both numbers are right, and after `ta` the plan shows
   them apart. It takes a reading of -100 or less, which I saw on 8 of the first 45 levels. NOTES.md
   keeps numbers apart only in the plan's table. Should that rule cover the preview too?
2. **`c` can wipe a whole plan, and nothing undoes it.** On level 1, `tahhhaahhhaa` scores 17 of 17.
   After Home and `c` it scores 0, and `u` doesn't bring it back, in the plan or out of it. That's as
   the rules say, but `c` is next to `x` and `d`, and keeping a plan for each level wouldn't save it.

### Noticed
The screen doesn't say when the safe sequence is paused, and `?` shows no help during it.
