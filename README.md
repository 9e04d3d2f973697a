# Wave Them onto the Bridge

A traffic gate game for the terminal. Trucks line up at a continuous bridge, and you admit each one,
hold it for a beat or send it on a costly detour. A load strains its own span and relieves the next,
so the heaviest trucks only get across with well-spaced companions. Each tonne that's delivered
before a gauge passes its limit scores a point.

    stet build
    tmp/main              # starts at level 1
    tmp/main --level 8

It needs a terminal of at least 80 by 24. Eight levels teach the game, and the rest are made up from
their numbers, so they're the same for everyone.

| Key | What it does |
|-|-|
| `a` or Right | Admit the truck at the gate |
| `h` or Space | Hold it for a beat |
| `d` or Down | Send it on a detour, for 3 points |
| `u` or Left | Undo |
| `r` | Retry the level |
| `n`, `p` | Go to the next or previous level |
| `s` | Watch the level's known safe sequence |
| `?`, `q` | Show the help, or quit |

Under the bridge is each gauge's influence line. A red hill strains the gauge and a blue dip relieves
it. The boxes are what each truck adds, and their sum is the reading. Under those, the preview has
each gauge's readings for the beats ahead, if you admit or hold now and nothing else enters.

## What's proved
- A gauge's reading is exactly the sum of each truck's weight times the influence where it stands.
- If you make a move and then only hold, the gauges read what the preview said, for as long as the
  game lasts.
- Each move takes one beat, which moves every truck one cell. No two trucks share a cell, and no
  freight is lost or counted twice.
- No move is taken once a gauge is over its limit. Until then, you can make any move while the gate
  has time and a truck, and the trucks on the deck can always roll on.
- The score is the freight that's across, less 3 for each detour.

## What's checked at run time
Each level's safe sequence is played through as the level is made, and gives it its target score.
A level whose sequence isn't safe can't be made. That making a level always succeeds is only tested,
on the first hundred and on a sample of the rest.

## What's only tested
Everything on the screen, including the numbers that it shows and the warning of a coming overload,
and the keys, undo, best scores and the playing of a safe sequence.
