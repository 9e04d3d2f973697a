# Notes

## Rules that must always hold
1. A gauge shows exactly the sum of each truck's weight times the influence where it stands.
2. Every decision moves every truck on the deck by one cell, and no truck is lost or counted twice.
3. My shift ends the moment that a gauge passes its limit, and never for a reading within it. I score
   for all the freight that got across by then, and for nothing after.
4. The preview never lies: if I let nothing else on, the gauges read what it said.
5. No overload comes while the last trucks roll without a warning first, and no warning is false.
6. The plan never lies: if I make its moves, by hand or by Enter, the gauges read what it said, and
   the shift ends as it said, with that score.
7. Only my edits and real moves on a level change its plan, and `u` there gives back exactly the
   plan that I had.
8. Planning, undoing an edit and being asked about quitting change neither my game nor my best
   scores. Only Enter makes a plan's moves real.
9. Skipping the wait, or leaving while the last trucks roll, ends the shift just as waiting would,
   even in an overload. It isn't a decision: my plan stays, and after a skip one undo still goes back
   to before my last decision.
10. A level's best score never goes down.
11. Every level can be won: it has a safe sequence that earns its target score.
12. A truck is marked `!` just if it can't cross this bridge alone, wherever it's drawn, with color
    or without. Nothing that the game tells me depends on my seeing a color.
13. A game goes the same way whether I type small letters, capitals or a mix.

## Other rules
### The shift
- The gate closes after a set number of beats, and trucks that are still in line score nothing.
- A detour takes a beat, and its freight isn't scored. A score can be negative.
- Relief never passes a limit.
- A truck that leaves the deck on the beat of an overload scores.
- There's a star for each third of the target, even after an overload.
- Undo is free, and goes back to before the last decision, even after the shift has ended.
- Only a shift that has ended counts toward a best score. So undo records nothing, nor does leaving
  with a decision to make. Leaving while the last trucks roll shows no result.
- In the game, Enter only skips the wait, and in the safe sequence it does nothing. An Enter that makes
  a plan's moves or closes the help doesn't skip as well.

### The levels
- No level is locked. `p` on the first level and `n` on the last do nothing, even while trucks roll.
- A level's target is its known sequence's score, and the gate stays open for a few beats longer than
  that sequence takes. A target isn't necessarily the best possible score.
- A made-up level's tip promises companions only if its known sequence gets every marked truck
  across. If that sequence detours one, the tip says that one may have to take the detour.
- Influence lines have a continuous beam's shape, with about twice its relief.

### The screen
- The readings of the preview and the plan go on past an overload, to show how much relief is needed.
- Every reading is shown whole, with a space between it and the next number or word. In the preview,
  each is under its beat's number. A column leaves its place under the deck only to make room for a
  reading of -100 or less, and the farthest beats are left out only if no spacing would fit them.
- Until the shift is over, a warning counts down to the soonest overload that holding leads to. While
  the last trucks roll, it reads "Gauge A will pass its limit in 3 beats! Enter skips the wait."
- If several gauges are passed on one beat, the status names the first of them, in the plan too.
- While my last trucks roll, the line of keys names Enter, and leaves out `a`, `h`, `d` and `t`.
- The help is shown at the start, unless the game starts at a later level. Right and Left turn its two
  pages, and `?` in the plan opens the one on planning.
- In a terminal that's too small, the game waits, and takes no moves.

### Quitting
- `q` asks after a move or an edit on any level, even one that I've undone since.
- The question takes the place of the game, the plan, the help or the safe sequence, which waits.
  Going back is to just where I was. Keys that don't answer do nothing, `q` included.

### The plan
- A plan is all holds at first. Trucks take its admits and detours in line order.
- A planned move that has no truck left counts as a hold, for the plan's keys too: End doesn't go past
  it, and `i` can push it off the gate's last beat. Otherwise it stays, and gets a truck if one is freed.
- A real decision is written into the plan at its own beat. Rolling on isn't a decision.
- Coming back to a level starts the shift afresh, with the plan as I left it.
- The plan opens only while there's a decision to make, with its cursor on the next beat. `r`, `s`,
  `n` and `p` do nothing in it.
- A key that leaves the plan as it was, such as a hold over a hold, isn't an edit, for `q` as for `u`.
  With no edit left, `u` does nothing.
- `i` does nothing if the gate's last beat isn't a hold. On a beat after the gate has closed, no key
  writes, inserts or removes, and a key that would write doesn't step right.
- Enter stops when there's no decision left, and undo takes its moves back one by one. An Enter that
  makes no move only closes the plan.
- The plan's table runs from the next beat to where a truck admitted on the gate's last beat would be
  on the last cell. It scrolls to show the cursor and the ten beats after it, as far as they go.
- While planning, the line, the bridge and the gauges follow the cursor even past an overload. The gate
  is drawn closed while a gauge is over its limit.
- While planning, the header keeps the real figures and says "Planning". If there's no room, it
  leaves out the level's title, and then its number.
- The plan's status names the soonest overload, wherever the cursor is. Its score is what the shift
  would end with, counting what I have already.
