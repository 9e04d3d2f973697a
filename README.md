# Wave Them onto the Bridge

A traffic gate game for the terminal. Trucks line up at a continuous bridge, and you admit each one,
hold it for a beat or send it on a costly detour. A load strains its own span and relieves the next,
so the heaviest trucks only get across with well-spaced companions. Each tonne that's delivered
before a gauge passes its limit scores a point.

## Building and starting
With the Stet toolchain installed, run these in a terminal of at least 80 by 24:

    stet build
    tmp/main

The game starts at level 1, with the help open. To start elsewhere, run `tmp/main --level 8`. Eight
levels teach the game, and the rest are made up from their numbers, so they're the same for everyone.

To win level 1, press Enter to close the help, and type `ahhhaahhhaa`. Each `a` admits a truck, and each
`h` holds the line for a beat. Then wait for the last trucks to roll across, or press Enter again. The
top line and the status under the bridge now say:

    Level 1: First shift              Best 17   Score 17 of 17   Gate closed
    ★★★ Shift over: 17t delivered.

Press `n` for the next level, or `q` and then `y` to quit.

## Playing
| Key | What it does |
|-|-|
| `a` or Right | Admit the truck at the gate |
| `h` or Space | Hold it for a beat |
| `d` or Down | Send it on a detour, for 3 points |
| `t` | Open the plan |
| Enter | Skip the wait while the last trucks roll across |
| `u` or Left | Undo |
| `r` | Retry the level |
| `n`, `p` | Go to the next or previous level |
| `s` | Watch the level's known safe sequence |
| `?`, `q` | Show the help, or quit |

Once the gate has closed or the line is empty, the last trucks roll across by themselves. If you leave
by `n`, `p` or `r` while they do, the shift still counts toward that level's best score. Whether you
wait, skip or leave, it ends the same way, so an overload that was coming still happens. The status
counts down to it.

Scores and plans aren't saved. So once you've made a move or changed a plan, `q` asks first: `y` quits,
and `n` or Esc goes back. Ctrl-C always quits at once, and so does `q` in a terminal that's too small.

A capital does just what its small letter does, so Caps Lock makes no difference.

A truck that would pass one of this bridge's limits by itself has `!` in place of its `t`, as in
`6!`, and is purple too. One that only reaches a limit has no mark. The game doesn't need color, and
`NO_COLOR=1` turns it off.

Under the bridge is each gauge's influence line. A hill strains the gauge and a dip relieves it. The
boxes are what each truck adds, and their sum is the reading. Under those, the preview has each
gauge's readings for the beats ahead, if you admit or hold now and nothing else enters.

## Planning
The preview can't show a companion that hasn't entered yet. The plan can: it has a move for each beat
until the gate closes, and its table takes the preview's place. The bridge shows how things would
stand just before the cursor's move, and the status says how the whole plan would end. Your real
moves are written into it too, so after an undo or a retry, a failed attempt is there to mend. Each
level keeps its own plan until you quit.

| Key | What it does in the plan |
|-|-|
| Left, Right | Move the cursor |
| Home | Go to the next beat |
| End | Go just past the last admit or detour ahead, or Home if there's none |
| `a`, `h` or Space, `d` or Down | Write an admit, a hold or a detour, and step right |
| `i` | Insert a hold, so the moves from there on come a beat later |
| `x` | Remove the move, so later ones come a beat sooner, and a hold fills the end |
| `c` | Turn the moves from the cursor on into holds |
| `u` | Take back the last edit that changed the plan, and go to its beat |
| Enter | Close the plan, and really make the moves before the cursor |
| `t` or Esc | Close the plan |

Each further `u` takes back the edit before, but never a real move. Closing the plan, and undo or retry
in the game, keep those steps. A real decision or a change of level forgets them.

The Plan row has `4t` or `6!` for an admit, `d4t` or `d6!` for a detour, `.` for a hold, `?` for a
move that has no truck left, and `×` once the gate has closed. Under each move are the gauges'
readings after it.

## What's proved
`stet prove` proves the following about the game's own figures, for any bridge and any moves.
- **The shift.** Each gauge reads the exact sum. Each move takes every truck one cell on, and no
  freight is lost or counted twice. The shift ends at an overload, and is never cut short without one.
  The score and the stars follow the rules, and a truck has `!` just if it can't cross alone.
- **The preview.** It comes true if nothing else enters. Until the shift is over, the status is a
  warning just if holding leads to an overload, and the overload that it finds is the soonest.
- **The plan.** If you make its moves, the readings, the ending and the score are what it said. Enter
  makes the moves before the cursor while there's a decision left, and nothing else in the plan changes
  your game. Only edits and real moves on a level change its plan, and `u` gives back the earlier one.
- **Best scores.** Skipping the wait, or leaving while the last trucks roll, counts the score that
  waiting would. Undo records nothing, and no best score ever goes down.
- **The levels.** Every level that the game makes can be won, since its known sequence earns its
  target. That rests on a proved check, which runs each time that a level is made, and refuses an unsafe
  sequence. You always play on the bridge, the trucks and the time of the level that you're on.

The proofs don't rule out a crash or a hang, and they trust Stet and its standard library. That a
level is the one for its number assumes that making it (`level_at`) returns. Some claims also take the
game's word for how a level is made and read (`level_at`, `Step.move` and `Step.weight`), and for which
move a plan makes next (`Plan.next_move`), so a slip there is left to the tests.

## What's only tested
`stet test --scripts` checks the rest, by examples and by random play against a plain model.
- Everything on the screen is only tested: how the figures are drawn and worded, which gauge the status
  names in an overload, the tips, the help, and that nothing depends on color.
- So is what each key does. That includes how each edit changes the plan, which beat undo and retry go
  back to, when `q` asks, and the pace of the rolling trucks and the safe sequence.
- That a made-up level can be made at all, and passes its check, is tested on the first hundred levels
  and a sample of the rest. The shapes of the influence lines are tested too.

NOTES.md has the finer rules of the game, and AGENTS.md says what's in each file.
