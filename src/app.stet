// The player's session: the level, the game on it, the plan and the best scores. This module knows
// nothing about the screen.
import ./campaign { LevelNumber }
import ./demo { Demo }
import ./editor { Command }
import ./game { Game, Move, heeds_limits }
import ./level { Level }
import ./plan { Plan }

pub type HelpPage = playing | planning

// `past` has the game as it was before each of the player's decisions. A `demo` has a game of
// its own, so watching one changes neither the player's game nor a best score. There's a
// `cursor` while the plan is open, which is 0 on the next beat.
pub type App {
  pub readonly number: LevelNumber,
  pub readonly level: Level,
  pub readonly game: Game,
  pub readonly plan: Plan,
  pub readonly cursor: Size? = none,
  pub demo: Demo? = none,
  pub help: HelpPage? = none,
  past: List<Game> = [],
  best_scores: Map<LevelNumber, Int> = Map(),
}
  // The player is always on the level's own shift, even after an undo, so its target can be won.
  claim identical(@game.shift, @level.shift)
  claim every earlier in @past { identical(earlier.shift, @level.shift) }
  // The player's game never goes on past a beat at which a gauge was over its limit.
  claim heeds_limits(@game) and every earlier in @past { heeds_limits(earlier) }

pub fn App.new(number: LevelNumber) -> App {
  first = campaign.level_at(number)
  App { number, level: first, game: Game.new(first.shift), plan: Plan.new(first.shift) }
}

// A move that the game doesn't allow is ignored.
pub fn App.play(edit self, move: Move) {
  // Rolling on isn't a decision, so one undo goes back over all of it, and it isn't in the plan.
  if @game.phase() is :open {
    @past.push(@game)
    @plan.write(@game.beat, move)
  }

  if @game.play(move) and @game.is_over() {
    score = @game.score()
    edit best = @best_scores.get_or_insert(@number, score)
    best = max(best, score)
  }
}

pub fn App.undo(edit self) {
  if @past.pop() is some(earlier) { @game = earlier }
}

fn App.start(edit self, take level: Level) {
  @game = Game.new(level.shift)
  @level = level
  @past.clear()
}

pub fn App.restart(edit self) { @start(@level) }

pub fn App.open_plan(edit self) {
  if @game.phase() is :open { @cursor = 0 }
}

pub fn App.close_plan(edit self) { @cursor = none }

pub fn App.edit_plan(edit self, command: Command) {
  cursor = @cursor else return
  @cursor = editor.apply(edit @plan, @game, cursor, command)
}

// Closes the plan, and really makes the moves before its cursor, while there's a decision left.
pub fn App.play_plan(edit self) {
  cursor = @cursor.take() else return
  for _ in 0..cursor {
    if @game.phase() is not :open { break }
    @play(@plan.next_move(@game))
  }
}

// Returns the best score that a game on this level has ended with.
pub fn App.best_score(self) -> Int? { @best_scores.get(@number) }

// Starts the level that's this many after the current one, if there is one.
pub fn App.change_level(edit self, step: Int) {
  sum = @number.checked_add(step) else return
  @number = LevelNumber.of(sum) else return
  next = campaign.level_at(@number)
  @plan = Plan.new(next.shift)
  @start(next)
}
