// The levels, in order: the lessons, and then as many made-up shifts as the player likes.
import random
import ./bridge { Bridge }
import ./bridges
import ./level { Level, parse_steps }
import ./traffic

pub type LevelNumber = Int where it >= 1

// The same number always gives the same level.
pub fn level_at(number: LevelNumber) -> Level {
  if number <= lessons.size { lessons[number - 1] } else { made_up(number - lessons.size - 1) }
}

const rotation: List<(Text, Bridge)> = [
  ("Ford road", bridges.two_spans),
  ("Mill crossing", bridges.three_spans),
  ("Old pier", bridges.weak_pier),
  ("Quarry viaduct", bridges.viaduct),
]

// With more than this, the queue wouldn't always fit on its line of the screen.
const most_heavy_trucks = 5

// Each round of the bridges brings one more heavy truck.
fn made_up(index: Int) -> Level {
  (title, crossing) = rotation[index % rotation.size]
  var rng = random.new(index)
  steps = traffic.sequence(edit rng, crossing, min(2 + index / rotation.size, most_heavy_trucks))
  tip = if steps.any(step => step is :detour(_)) {
    "Trucks marked ! can't cross alone. One of them may have to take the detour."
  } else {
    "Trucks marked ! can't cross alone. Their companions are somewhere in the line."
  }

  Level.around(title, tip, crossing, steps, 4) else panic("a made-up sequence is safe")
}

// These are worked out as the program is built, so an unsafe sequence stops the build.
const lessons: List<Level> = [
  lesson(
    "First shift",
    "Each is light enough alone. Hold while the admit preview shows an overload.",
    bridges.weak_west,
    "3 . . . 4 2 . . . 5 3",
    spare_beats: 6,
  ),
  lesson(
    "A friend ahead",
    "6t is too much alone. Admit it as the truck ahead nears the dip in the curve.",
    bridges.weak_west,
    "4 . . . . 6 . . . 3 . . 7 . . . 2 3 . 6",
    spare_beats: 5,
  ),
  lesson(
    "A friend behind",
    "Admit 6t despite the preview, then send the next trucks after it to save it.",
    bridges.weak_east,
    "6 3 . . 2 . . 7 . . . . . 5",
    spare_beats: 5,
  ),
  lesson(
    "The long way round",
    "No companion here can balance 9t. Pay for its detour, and save the rest.",
    bridges.weak_west,
    "2 x9 4 . . . 6 . . . 5 . . . 7",
    spare_beats: 4,
  ),
  lesson(
    "Both banks",
    "A heavy truck now needs one friend ahead of it and another behind.",
    bridges.two_spans,
    "3 . . . . . 7 . . . 4 2 . . 6 . . . . 3",
    spare_beats: 4,
  ),
  lesson(
    "Three spans",
    "The middle span is the weakest, but the spans on both sides can lift it.",
    bridges.three_spans,
    "3 . . . 7 . . 4 2 5 . . 8 . . 4 3",
    spare_beats: 5,
  ),
  lesson(
    "Over the pier",
    "Both spans beside a pier strain it, so a close friend can be a burden too.",
    bridges.weak_pier,
    "3 . . 7 . . . . 4 2 x9 3 . 8 . . . . 5 . 2",
    spare_beats: 3,
  ),
  lesson(
    "The viaduct",
    "With the right escort, even 9t can cross.",
    bridges.viaduct,
    "3 . . 7 . 4 2 3 . 8 . . 4 5 . . 9 . . 6 . . 3",
    spare_beats: 3,
  ),
]

fn lesson(title: Str, tip: Str, bridge: Bridge, sequence: Str, spare_beats: Size) -> Level {
  steps = parse_steps(sequence) else panic("a lesson's sequence is misspelled")
  Level.around(title, tip, bridge, steps, spare_beats) else panic("a lesson's sequence isn't safe")
}
