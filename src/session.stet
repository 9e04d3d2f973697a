// The player's session: the level, the game on it, the plans and the best scores. This module knows
// nothing about the screen.
import ./attempt { Attempt }
import ./best_scores { BestScores, counts_score, keeps_or_betters }
import ./campaign { LevelNumber }
import ./editor {
  Command, Editor, can_undo, has_no_edits, keeps_plan, remembers_edit, takes_back_edit,
}
import ./game { Game, Move }
import ./level { Level }
import ./plan { Plan }
import ./plan_spec { follows, holds_until, score_at }
import ./shelf { Shelf, on_shelf }

// `editor` has the current level's plan, and `shelf` has those of the other levels that have been
// visited. A change of level replaces the first four fields whole, and leaves the rest alone.
pub type Session {
  pub readonly number: LevelNumber,
  pub readonly level: Level,
  attempt: Attempt,
  pub readonly editor: Editor,
  pub readonly has_begun: Bool = false,  // a move has been made or a plan changed, on any level
  best_scores: BestScores = BestScores.new(),
  shelf: Shelf = Shelf.new(),
}
  // The player is always on the level's own shift, even after an undo, so its target can be won.
  claim identical(@attempt.game.shift, @level.shift)
  // A plan always has a move for each beat of its own level, however it came back.
  claim @editor.plan.moves.size == @level.shift.beats
  // A plan is only ever in one place.
  claim on_shelf(@shelf, @number) is none
  // Nothing that's done on one level changes, forgets or makes up another level's plan.
  claim every method {
    every number: LevelNumber {
      if on_shelf(old @shelf, number) is some(left) {
        holds_level(self, number, left.level, left.plan)
      } else {
        number == old @number or on_shelf(@shelf, number) is none
      }
    }
  }
  // A level is never swapped for another under the same number.
  claim every method {
    if @number == old @number { identical(@level, old @level) }
  }
  // A level's best score never goes down, and is never forgotten.
  claim every method { keeps_or_betters(@best_scores, old @best_scores) }

pub fn Session.new(number: LevelNumber) -> Session {
  // This claim and the last on `change_level` assume that `level_at` returns, which is only
  // tested. No other claim relies on that.
  claim identical(result.level, campaign.level_at(number)) and result.number == number
  claim every other: LevelNumber { on_shelf(result.shelf, other) is none }

  first = campaign.level_at(number)
  Session {
    number,
    level: first,
    attempt: Attempt.new(first.shift),
    editor: Editor.new(Plan.new(first.shift)),
  }
}

pub fn Session.game(self) -> read Game { @attempt.game }

// A move that the game doesn't allow is ignored.
pub fn Session.play(edit self, move: Move) {
  // A decision changes the plan only at its own beat, and leaves no edit to take back.
  claim if (old @attempt.game).phase() is :open {
    has_no_edits(@editor) and every beat, planned in old @editor.plan.moves {
      @editor.plan.moves[beat] == if beat == old @attempt.game.beat { move } else { planned }
    }
  } else {
    keeps_plan(@editor, old @editor)
  }

  if @attempt.game.phase() is :open {
    @editor.record(@attempt.game.beat, move)
    @has_begun = true
  }

  if @attempt.play(move) and @attempt.game.is_over() {
    @best_scores.record(@number, @attempt.game.score())
  }
}

// If the last trucks are rolling, ends the shift just as waiting would, even in an overload.
pub fn Session.skip_wait(edit self) {
  claim if (old @attempt.game).phase() is :clearing {
    follows(@attempt.game, old @attempt.game, [])
      and holds_until(old @attempt.game, @attempt.game.beat)
  } else {
    identical(self, old self)
  }

  claim counts_rolling_shift(self, old self)

  // It isn't a decision, so it's neither in the plan nor a step for undo.
  claim keeps_plan(@editor, old @editor)
    and identical(@attempt.past, old @attempt.past)
    and @number == old @number

  if @attempt.game.phase() is :clearing {
    @attempt.roll_out()
    prove @attempt.game.score() == score_at(old @attempt.game, @attempt.game.beat)
    @best_scores.record(@number, @attempt.game.score())
  }
}

pub fn Session.undo(edit self) {
  claim identical(@best_scores, old @best_scores) and keeps_plan(@editor, old @editor)

  @attempt.undo()
}

// A shift whose last trucks are rolling counts toward the best score.
pub fn Session.restart(edit self) {
  claim counts_rolling_shift(self, old self) and keeps_plan(@editor, old @editor)

  @skip_wait()
  @attempt = Attempt.new(@level.shift)
}

pub fn Session.open_plan(edit self) {
  claim is_same_but_for_plan(self, old self) and keeps_plan(@editor, old @editor)

  if @attempt.game.phase() is :open { @editor.open() }
}

pub fn Session.close_plan(edit self) {
  claim is_same_but_for_plan(self, old self) and keeps_plan(@editor, old @editor)

  @editor.close()
}

pub fn Session.edit_plan(edit self, command: Command) {
  claim is_same_but_for_plan(self, old self)

  // It's a step for undo just if it changes the plan.
  claim remembers_edit(@editor, old @editor, @attempt.game)

  if @editor.apply(@attempt.game, command) { @has_begun = true }
}

pub fn Session.undo_edit(edit self) {
  claim is_same_but_for_plan(self, old self)
  claim if can_undo(old @editor) {
    takes_back_edit(@editor, old @editor, @attempt.game)
  } else {
    identical(self, old self)
  }

  @editor.undo(@attempt.game)
}

// Closes the plan, and really makes the moves before its cursor, while there's a decision left.
pub fn Session.play_plan(edit self) {
  claim @editor.cursor is none
    and @editor.plan == old @editor.plan
    and follows(@attempt.game, old @attempt.game, @editor.plan.moves)

  // Each move is a decision that undo can take back, and only running out of those stops it short.
  claim @attempt.past.size - old @attempt.past.size == @attempt.game.beat - old @attempt.game.beat
  claim if old @editor.cursor is some(cursor) {
    made = @attempt.game.beat - old @attempt.game.beat
    made == cursor or (made < cursor and @attempt.game.phase() is not :open)
  }

  cursor = @editor.cursor else return
  @editor.close()
  for made in 0..cursor {
    invariant @editor.cursor is none
      and @editor.plan == old @editor.plan
      and follows(@attempt.game, old @attempt.game, @editor.plan.moves)

    if @attempt.game.phase() is not :open { break }
    @play(@editor.plan.next_move(@attempt.game))
  }
}

// Returns the best score that a game on this level has ended with.
pub fn Session.best_score(self) -> Int? { @best_scores.get(@number) }

// Starts the level that's this many after the current one, if there is one, with the plan that was
// left there. A shift whose last trucks are rolling counts toward the best of the level that's
// left.
pub fn Session.change_level(edit self, step: Int) {
  claim if 1 <= old @number + step <= Int.max_value() {
    @number == old @number + step and counts_rolling_shift(self, old self)
  } else {
    identical(self, old self)
  }

  // The plan that's left is kept, a first visit has a new one, and no edit comes along.
  claim if @number != old @number {
    holds_level(self, old @number, old @level, old @editor.plan) and has_no_edits(@editor)
  }

  claim if @number != old @number and on_shelf(old @shelf, @number) is none {
    identical(@level, campaign.level_at(@number))
      and every move in @editor.plan.moves { move is :hold }
  }

  sum = @number.checked_add(step) else return
  number = LevelNumber.of(sum) else return
  @skip_wait()
  @shelf.put(@number, @level, @editor.plan)
  next = @shelf.take_out(number)
  @number = number
  @level = next.level
  @attempt = Attempt.new(next.level.shift)
  @editor = Editor.new(next.plan)
}

// The rest of this file is for the claims above.

// If the last trucks were rolling, the score that waiting gives has counted toward their level's
// best. No other best score is different.
spec fn counts_rolling_shift(after: Session, before: Session) -> Bool {
  game = before.attempt.game
  if game.phase() is not :clearing { return identical(after.best_scores, before.best_scores) }

  any end: Int {
    holds_until(game, end)
      and counts_score(after.best_scores, before.best_scores, before.number, score_at(game, end))
  }
}

// Planning has left the level, the game, its undo and the best scores as they were.
spec fn is_same_but_for_plan(after: Session, before: Session) -> Bool {
  identical((after.number, after.level), (before.number, before.level))
    and identical((after.attempt, after.best_scores), (before.attempt, before.best_scores))
}

// The session has this level and this plan under the number, whether in play or on the shelf.
spec fn holds_level(session: Session, number: LevelNumber, level: Level, plan: Plan) -> Bool {
  if number == session.number {
    return identical(session.level, level) and session.editor.plan == plan
  }

  on_shelf(session.shelf, number) is some(left)
    and identical(left.level, level)
    and left.plan == plan
}
