// A level is built around a safe sequence, which gives it its queue, its time and its target.
import ./bridge { Bridge, Weight }
import ./game { Game, Move, Shift }

// One beat of a sequence.
pub type Step = admit(Weight) | hold | detour(Weight)

pub type Level {
  pub readonly title: Text,
  pub readonly tip: Text,
  pub readonly shift: Shift,
  pub readonly solution: List<Move>,
  pub readonly target: Int,
}
  // Every level can be won.
  claim safe_score(@shift, @solution) == @target and @target > 0

// Plays the moves and lets the deck clear. Returns none if a move is refused, a gauge passes its
// limit or there are still decisions to make.
pub fn safe_score(shift: Shift, moves: [Move]) -> Int? {
  var game = Game.new(shift)
  for move in moves {
    if not game.play(move) { return none }
  }

  while game.phase() is :clearing { _ = game.play(:hold) }
  if game.phase() is :finished { game.score() } else { none }
}

// Returns none unless the sequence is safe and earns something. The gate stays open for
// `spare_beats` longer than it takes.
pub fn Level.around(
  title: Str,
  tip: Str,
  bridge: Bridge,
  steps: [Step],
  spare_beats: Size,
) -> Level? {
  var queue = List<Weight>(), solution = List<Move>()
  for step in steps {
    if step is :admit(weight) | :detour(weight) { queue.push(weight) }
    solution.push(match step {
      :admit(_) => :admit
      :hold => :hold
      :detour(_) => :detour
    })
  }

  shift = Shift { bridge, queue, beats: steps.size + spare_beats }
  target = try safe_score(shift, solution)
  if target <= 0 { return none }
  Level { title, tip, shift, solution, target }
}

// A star for each third of the target.
pub fn Level.stars(self, score: Int) -> Size {
  claim (result == 3) == (score >= @target)

  [1, 2, 3].count(thirds => 3 * score >= thirds * @target)
}

// Reads a sequence such as "3 . x9", which admits 3 t, holds, and sends 9 t on the detour.
pub fn parse_steps(text: Str) -> List<Step>? {
  var steps = List<Step>()
  for word in text.words() { steps.push(try parse_step(word)) }
  steps
}

fn parse_step(word: Str) -> Step? {
  if word == "." { return Step.hold }
  weight = try Weight.of(try word.trim_prefix("x").to_int())
  if word.starts_with("x") { Step.detour(weight) } else { Step.admit(weight) }
}
