# Notes

## Open question
- Is a key that leaves the plan as it was an edit, such as a hold written over a hold? The ticket says
  that it isn't a step for `u`, but not whether `q` asks after it. For now it doesn't, since there's
  nothing to lose.

## Rules that must always hold
1. A gauge shows exactly the sum of each truck's weight times the influence where it stands.
2. The preview never lies: if I let nothing else on, the gauges read what it said.
3. Every decision moves every truck on the deck by one cell, and no truck is lost or counted twice.
4. My shift ends the moment that a gauge passes its limit, and never for a reading within it.
5. I score for all the freight that got across by then, and for nothing after.
6. Every level can be won: it has a safe sequence that earns its target score.
7. A truck is marked `!` just if it can't cross this bridge alone, wherever it's drawn, with color
   or without. Nothing that the game tells me depends on my seeing a color.
8. A game goes the same way whether I type small letters, capitals or a mix.
9. The plan never lies: if I make its moves, by hand or by Enter, the gauges read what it said, and
   the shift ends as it said, with that score.
10. Until I press Enter, planning changes nothing in my game or my best scores.
11. A level's best score never goes down.
12. Skipping the wait isn't a decision: it leaves my plan alone, and one undo still goes back to
    before my last decision.
13. Skipping and leaving stop at an overload, as waiting does.
14. Only my edits and real moves on a level change its plan, and `u` there gives back exactly the
    plan that I had.
15. Neither undoing an edit nor being asked about quitting changes my game or my best scores.
16. No overload comes while the last trucks roll without a warning first, and no warning is false.

## Other rules
- The gate closes after a set number of beats, and trucks that are still in line score nothing.
- A detour takes a beat and costs 3 points, and its freight isn't scored. A score can be negative.
- Relief never passes a limit, and a reading that equals the limit is safe.
- A truck that leaves the deck on the beat of an overload scores.
- The preview goes on past an overload, with exact sums, to show how much relief is needed.
- Every reading is shown whole, with a space between it and the next number or word. In the preview,
  each is under its beat's number. A column leaves its place under the deck only to make room for a
  reading of -100 or less, and the farthest beats are left out only if no spacing would fit them.
- A level's target is its known sequence's score, and the gate stays open for a few beats longer than
  that sequence takes. A target isn't necessarily the best possible score.
- A made-up level's tip promises companions only if its known sequence gets every marked truck
  across. If that sequence detours one, the tip says that one may have to take the detour.
- Weights in sentences, such as "17t delivered" or a tip's "6t", keep their `t`.
- There's a star for each third of the target, even after an overload. No level is locked.
- Once the gate has closed or the line is empty, the trucks on the deck roll on by themselves. They
  can still overload a gauge, and they still score.
- While the last trucks roll, Enter ends the shift at once, just as waiting would. It does nothing
  else in the game, and nothing in the safe sequence. An Enter that makes a plan's moves or closes the
  help doesn't skip as well.
- Leaving by `n`, `p` or `r` while they roll counts the score that waiting would give toward the best
  of the level that's left, and shows no result. Leaving with a decision to make records nothing.
- `p` on the first level and `n` on the last do nothing, so the trucks roll on.
- Undo is free, and goes back to before the last decision, even after the shift has ended. While the
  last trucks roll, it records no score.
- Best scores and plans last until the program ends. Nothing is saved.
- Once I've made a move or changed a plan, on any level, `q` asks first, even if I've undone it since.
  It asks in the game, the plan, the help and the safe sequence, and the question takes their place.
  `y` quits, `n` or Esc goes back to just where I was, and other keys do nothing, `q` included. Rolling
  trucks and the safe sequence wait meanwhile.
- In a terminal that's too small, `q` quits at once, even if it had been asking. Ctrl-C always does.
- Until the shift is over, a warning counts down to the soonest overload that holding leads to. If
  several gauges are passed on one beat, it and the overload message name the first of them. While the
  last trucks roll, it reads "Gauge A will pass its limit in 3 beats! Enter skips the wait."
- While my last trucks roll, the line of keys names Enter, and leaves out `a`, `h`, `d` and `t`.
- Influence lines have a continuous beam's shape, with about twice its relief.
- The help is shown at the start, unless the game starts at a later level.
- The help has a second page, on planning. Right and Left turn the pages, and `?` in the plan opens
  that page.
- The help and the line of keys show small letters, although capitals work too.
- In a terminal that's too small, the game waits, and takes no moves.
- The plan has a move for each beat until the gate closes, all holds at first. Trucks take its admits
  and detours in line order, and one that has no truck left counts as a hold.
- A planned move that has no truck left, shown as `?`, is a hold for the plan's keys too: End doesn't
  go past it, and `i` can push it off the gate's last beat. Otherwise it stays in the plan, and gets a
  truck if one is freed.
- Each real decision is written into the plan at its beat. Rolling on isn't a decision. Undo and
  retry leave the plan alone.
- Each level keeps its own plan. Coming back starts the shift afresh, with the plan as I left it.
- The plan opens only while there's a decision to make, with its cursor on the next beat. `r`, `s`,
  `n` and `p` do nothing in it.
- In the plan, `u` takes back the last write, insert, remove or clear that changed it, and puts the
  cursor on the beat where that was done. Each further `u` takes back the one before. With none left it
  does nothing, and it never undoes a real move.
- Closing the plan, and undo or retry in the game, keep those steps. A real decision or a change of
  level forgets them. An Enter that makes no move only closes the plan.
- `i` does nothing if the gate's last beat isn't a hold. On a beat after the gate has closed, no key
  writes, inserts or removes, and a key that would write doesn't step right.
- Enter stops when there's no decision left, and undo takes its moves back one by one.
- The plan's table runs from the next beat to where a truck admitted on the gate's last beat would be
  on the last cell. It scrolls to show the cursor and the ten beats after it, as far as they go. Its
  readings go on past an overload.
- While planning, the line, the bridge and the gauges show how things would stand just before the
  cursor's move, even past an overload. The gate is drawn closed while a gauge is over its limit.
- While planning, the header keeps the real figures and says "Planning". If there's no room, it
  leaves out the level's title, and then its number.
- The plan's status judges the whole plan, wherever the cursor is. It names the soonest overload, and
  the first gauge in a tie. Its score is what the shift would end with, counting what I have already.
