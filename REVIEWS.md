# Reviews

## 2027-01-07, at 7868652
No bug found.

### What I tried
All of it was on the built program, in a pseudo-terminal.
- About 170,000 random keys, singly and in bursts, in small letters and capitals: playing, planning,
  undo, retry, changing the level, and skipping or leaving while the last trucks roll. I compared
  21,000 screens with a separate model: the score and best, the line, the deck, the gauges, the
  preview, the plan's table and the status. They all agreed. That covered every bridge, random levels
  up to the last, 24 to 50 rows, and `NO_COLOR`.
- The keys of the ticket's eight cases, Enter twice, and the help, the safe sequence, a small terminal
  and a stopped process while the last trucks roll. The shift always went on, and counted.
- Replacing a plan and trying to get it back, resizing with a plan open, three terminals' codes for
  Home and End, the keypad's Enter, a paste, odd characters, bad options and no terminal.
- Starting levels 1 to 329, and the largest numbers. Each was made, and no line had over 21 trucks.

### For the owner to decide
README.md or NOTES.md allows each of these, but a player could be caught out.
1. **A plan can be lost with one key, and can't be got back.** On level 1, `tahhhaahhhaat` leaves a
   plan that scores 17 of 17. After `n`, `p` and `t`, it's all holds. Real moves overwrite it too: with
   that plan, type `aaa`, `r` and `t`, and it overloads gauge A. Undo doesn't restore it either. On a
   late level, a plan has about 80 moves. Should each level keep its plan, as it keeps its best score?
2. **Nothing in the status warns of an overload while the last trucks roll.** On level 2, after
   `ahhhhhahhahhhaahhhhhhhhda`, it says "The last trucks are rolling across. Enter skips the wait.",
   three beats before an overload that only the preview shows. Enter then ends the shift with 17.
   Leaving by `r` or `n` records 17 too, and the player never hears that the `6!` didn't get across.
   This bears on the open question in NOTES.md.
3. **Quitting forgets every best score and the plan.** `q` doesn't ask, and it's next to `a`.
4. **A target can be well short of the best score.** On level 22,
   `hhhhhhhhhhhhhahhhhhhhhhhhahhhahhaahahhaahaahhaaahhahaaahhahha` and Enter gets every truck across,
   for "Score 81 of 69". So three stars don't always mean that there's nothing left to gain.

### Noticed
While planning, a reading of -100 or less touches the word beside it. On level 17, `taaaaaa` shows
`-102limit 44` for gauge B. The number is right.
