// A level is built around a safe sequence, which gives it its queue, its time and its target.
import ./bridge { Bridge, Weight }
import ./game { Game, Move, Shift, heeds_limits }
import ./sequence

// One beat of a sequence.
pub type Step = admit(Weight) | hold | detour(Weight)

table Step.move(self) -> Move {
  :admit(_)  => :admit
  :hold      => :hold
  :detour(_) => :detour
}

fn Step.weight(self) -> Weight? {
  if self is :admit(weight) | :detour(weight) { weight } else { none }
}

pub type Level {
  pub readonly title: Text,
  pub readonly tip: Text,
  pub readonly shift: Shift,
  pub readonly solution: List<Move>,
  pub readonly target: Int,
}
  // Every level can be won.
  claim sequence.is_safe(@shift, @solution)
  claim sequence.points(@shift, @solution) == @target and @target > 0

// Plays the moves and lets the deck clear. Returns none if a move is refused, a gauge passes its
// limit or there are still decisions to make.
pub fn safe_score(shift: Shift, moves: [Move]) -> Int? {
  claim (result is not none) == sequence.is_safe(shift, moves)
  claim if result is some(score) { score == sequence.points(shift, moves) }
  claim terminates

  var game = Game.new(shift)
  for at, move in moves {
    invariant game.beat == at and has_made(game, shift, moves[..at]) and heeds_limits(game)
    invariant every earlier in 0..at {
      sequence.can_follow(shift, moves[..earlier], moves[earlier])
    }

    proof sequence.past_is_fixed(shift, moves, at, at)
    if not game.play(move) { return none }
  }

  while game.phase() is :clearing {
    invariant game.beat >= moves.size and has_made(game, shift, moves) and heeds_limits(game)
    invariant game.beat == moves.size or not sequence.gate_is_open(shift, moves)
    decreases moves.size + shift.bridge.length - game.beat

    _ = game.play(:hold)
  }

  if game.phase() is :finished { game.score() } else { none }
}

// The game has had these moves, and then perhaps some holds.
pub spec fn has_made(game: Game, shift: Shift, moves: [Move]) -> Bool {
  identical(game.shift, shift)
    and game.admitted == sequence.timetable(shift, moves)
    and sequence.trucks_taken(moves) <= shift.queue.size
    and game.waiting == shift.queue[sequence.trucks_taken(moves)..]
    and game.detoured.size == moves.count_of(:detour)
}

// Returns none unless the sequence is safe and earns something. The gate stays open for
// `spare_beats` longer than it takes.
pub fn Level.around(
  title: Str,
  tip: Str,
  bridge: Bridge,
  steps: [Step],
  spare_beats: Size,
) -> Level? {
  // The level is the one that was asked for.
  claim if result is some(level) {
    is_shift_for(level.shift, bridge, steps, spare_beats)
      and level.solution == steps.map(step => step.move())
  }

  // No sequence is refused that's safe and earns something.
  claim if result is none {
    every shift: Shift {
      moves = steps.map(step => step.move())
      not (is_shift_for(shift, bridge, steps, spare_beats)
        and sequence.is_safe(shift, moves)
        and sequence.points(shift, moves) > 0)
    }
  }

  queue = steps.filter_map(step => step.weight())
  solution = steps.map(step => step.move())
  shift = Shift { bridge, queue, beats: steps.size + spare_beats }
  target = try safe_score(shift, solution)
  if target <= 0 { return none }
  Level { title, tip, shift, solution, target }
}

spec fn is_shift_for(shift: Shift, bridge: Bridge, steps: [Step], spare_beats: Size) -> Bool {
  identical(shift.bridge, bridge)
    and shift.queue == steps.filter_map(step => step.weight())
    and shift.beats == steps.size + spare_beats
}

// A star for each third of the target.
pub fn Level.stars(self, score: Int) -> Size {
  claim result == (3 * score / @target).clamp(0, 3)

  [1, 2, 3].count(thirds => 3 * score >= thirds * @target)
}

// Reads a sequence such as "3 . x9", which admits 3 t, holds, and sends 9 t on the detour.
pub fn parse_steps(text: Str) -> List<Step>? {
  var steps = List<Step>()
  for word in text.words() { steps.push(try parse_step(word)) }
  steps
}

fn parse_step(word: Str) -> Step? {
  if word == "." { return Step.hold }
  weight = try Weight.of(try word.trim_prefix("x").to_int())
  if word.starts_with("x") { Step.detour(weight) } else { Step.admit(weight) }
}
