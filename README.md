# Wave Them onto the Bridge

A traffic gate game for the terminal. Trucks line up at a continuous bridge, and you admit each one,
hold it for a beat or send it on a costly detour. A load strains its own span and relieves the next,
so the heaviest trucks only get across with well-spaced companions. Each tonne that's delivered
before a gauge passes its limit scores a point.

    stet build
    tmp/main              # starts at level 1
    tmp/main --level 8

It needs a terminal of at least 80 by 24. Eight levels teach the game, and the rest are made up from
their numbers, so they're the same for everyone.

| Key | What it does |
|-|-|
| `a` or Right | Admit the truck at the gate |
| `h` or Space | Hold it for a beat |
| `d` or Down | Send it on a detour, for 3 points |
| `t` | Open the plan |
| Enter | Skip the wait while the last trucks roll across |
| `u` or Left | Undo |
| `r` | Retry the level |
| `n`, `p` | Go to the next or previous level |
| `s` | Watch the level's known safe sequence |
| `?`, `q` | Show the help, or quit |

Once the gate has closed or the line is empty, the last trucks roll across by themselves. If you leave
by `n`, `p` or `r` while they do, the shift still counts toward that level's best score. Whether you
wait, skip or leave, it ends the same way, so an overload that was coming still happens. The status
counts down to it.

Scores and plans aren't saved. So once you've made a move or changed a plan, `q` asks first: `y` quits,
and `n` or Esc goes back. Ctrl-C always quits at once, and so does `q` in a terminal that's too small.

A capital does just what its small letter does, so Caps Lock makes no difference.

A truck that would pass one of this bridge's limits by itself has `!` in place of its `t`, as in
`6!`, and is purple too. One that only reaches a limit has no mark. The game doesn't need color, and
`NO_COLOR=1` turns it off.

Under the bridge is each gauge's influence line. A hill strains the gauge and a dip relieves it. The
boxes are what each truck adds, and their sum is the reading. Under those, the preview has each
gauge's readings for the beats ahead, if you admit or hold now and nothing else enters.

## Planning
The preview can't show a companion that hasn't entered yet. The plan can: it has a move for each beat
until the gate closes, and its table takes the preview's place. The bridge shows how things would
stand just before the cursor's move, and the status says how the whole plan would end. Your real
moves are written into it too, so after an undo or a retry, a failed attempt is there to mend. Each
level keeps its own plan until you quit.

| Key | What it does in the plan |
|-|-|
| Left, Right | Move the cursor |
| Home | Go to the next beat |
| End | Go just past the last admit or detour ahead, or Home if there's none |
| `a`, `h` or Space, `d` or Down | Write an admit, a hold or a detour, and step right |
| `i` | Insert a hold, so the moves from there on come a beat later |
| `x` | Remove the move, so later ones come a beat sooner, and a hold fills the end |
| `c` | Turn the moves from the cursor on into holds |
| `u` | Take back the last edit that changed the plan, and go to its beat |
| Enter | Close the plan, and really make the moves before the cursor |
| `t` or Esc | Close the plan |

Each further `u` takes back the edit before, but never a real move. Closing the plan, and undo or retry
in the game, keep those steps. A real decision or a change of level forgets them.

The Plan row has `4t` or `6!` for an admit, `d4t` or `d6!` for a detour, `.` for a hold, `?` for a
move that has no truck left, and `×` once the gate has closed. Under each move are the gauges'
readings after it.

## What's proved
The proofs are about the game's own figures, on any bridge. Which key does what, and how the figures
are drawn or put into words, are only tested.

**The shift**
- A gauge's reading is exactly the sum of each truck's weight times the influence where it stands.
- The trucks on the deck are just those between its ends, and no other truck counts toward a gauge.
- A game starts with the whole line waiting. Each move takes one beat, which moves every truck one
  cell. No two trucks share a cell, and no freight is lost or counted twice.
- No real move is taken once a gauge is over its limit. Until then, you can make any move while the
  gate has time and a truck, and the trucks on the deck can always roll on. The shift is over just
  when no move is left.
- The score is the freight that's across, less 3 for each detour. It earns a star for each whole third
  of the target, up to three.
- A truck has `!` in place of its `t`, and is purple, just if it would pass a limit by itself.

**The preview and the warning**
- If you make a move and then only hold, the gauges read what the preview said, for as long as the
  game lasts. Past an overload, the preview's readings are still those exact sums.
- The warning finds the soonest overload that holding leads to, and a gauge that's passed then. It
  misses none.
- Until the shift is over, even while the last trucks roll, the status is a warning just if such an
  overload is coming. Its words are only tested.

**The plan**
- The plan's readings are the exact sums for the trucks that it lets on, in line order, even past an
  overload. The bridge that it pictures has just those trucks, and the rest of the line.
- If you make the plan's moves, each is allowed, and the gauges read what it said. The shift ends when
  and how it said, with that score. Which gauge it names in an overload is only tested.
- Enter in the plan makes the moves before the cursor, and stops short only when no decision is left.
  It leaves the plan as it was.
- Opening, editing and closing the plan, and taking an edit back, change nothing in the game, the
  level, what the game's undo goes back to or the best scores.
- A level's plan changes only by an edit, by taking one back or by a real decision on that level, which
  writes just its own beat. Coming back to a level gives the plan that was left there, and a first visit
  gives all holds.
- `u` in the plan gives back exactly the plan from before the last edit that changed it, with the
  cursor on that edit's beat, and so on back. With no edit left, it does nothing. Closing the plan with
  `t` or Esc, undo and retry keep the edits, and a decision or a change of level forgets them.

**Skipping, leaving and best scores**
- Skipping the wait ends the shift just as waiting would, even in an overload. It leaves the plan and
  what undo goes back to alone, and does nothing unless the last trucks are rolling.
- If you skip, retry or change the level while they roll, the score that waiting would give counts
  toward that level's best, and no other's. At any other time, those three record nothing. Undo never
  records a score.
- A level's best score never goes down while the program runs. It isn't saved when you quit.

**The levels**
- Playing a level's known sequence from its start always finishes the shift with no overload and with
  the target score, which is above 0.
- A sequence can become a level just if it's safe and earns something. Safe means that each move is
  allowed, nothing is left to decide, and no gauge passes its limit, during the moves or after them.
  The target is the tonnes that it admits, less 3 for each detour.
- Your game always has its level's bridge, trucks and time, even after an undo, a retry or a change of
  level. Asking for a level that doesn't exist changes nothing. That a change brings up the right
  level for its number, and that undo and retry go back to the right beat, are only tested.

## What's checked at run time
Each time that a level is made, a proved check makes sure that its sequence is safe, and gives it its
target. A level that fails the check can't be made. That every made-up level passes is only tested,
on the first hundred levels and on a sample of the rest. src/sequence.stet defines a safe sequence.

## What's only tested
- **The screen.** Tests play the first 12 levels, which have every bridge, and compare the screen
  with a plain model at each beat: the score, the line, the trucks with their marks and colors,
  every gauge's meter, curve and boxes, every row of the preview and what it inverts, the warning,
  the stars and the overload message. The line and the tip are checked on a sample of later levels,
  and the marks under `NO_COLOR` on level 2. That each reading is whole and apart from its neighbors
  is checked on every bridge, under random traffic and the heaviest convoys. The warnings while the
  last trucks roll are compared with how the shift then ends.
- **The session.** The keys, undo, retry, changing the level and best scores are compared with that
  model in random play. That `s` shows the current level's sequence, its pace, the help and waiting
  in a small terminal are tested by examples. Each capital is compared with its small letter on each
  kind of screen, and in random play. Pressing Enter, `n`, `p` or `r` while the last trucks roll is
  compared with waiting, on random shifts, and examples check that one Enter does only one thing.
- **Quitting.** Examples check when `q` asks, and that the trucks and the safe sequence wait. That
  being asked changes nothing is checked after random play, with random keys pressed meanwhile.
- **The plan.** What each of its keys does, and what real moves, undo, retry and a change of level
  do to it, are compared with a plain model in random play. So is its screen: the Plan row, the
  readings, the cursor, the scrolling, the picture and the status. Other tests read a plan off the
  screen, make its moves by hand and by Enter, and check that it comes true. The cursor and the
  overloads are checked under `NO_COLOR` on level 2.
- **The levels.** Reading a sequence's steps as trucks and moves, the levels' spare beats, that they
  need companions, that a number always gives the same one, and the shapes of the influence lines.
- **What the game tells you.** Each tip is checked against its level, and each statement of the help
  by an example. Tests look for the names of colors on each kind of screen, and must find none.
