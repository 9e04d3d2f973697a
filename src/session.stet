// The player's session: the level, the game on it, the plans and the best scores. This module knows
// nothing about the screen.
import ./campaign { LevelNumber }
import ./editor {
  Command, Editor, can_undo, has_no_edits, keeps_plan, remembers_edit, takes_back_edit,
}
import ./game { Game, Move, heeds_limits }
import ./level { Level }
import ./plan { Plan }
import ./plan_spec { follows, holds_until, score_at }

// `past` has the game as it was before each of the player's decisions. `left_plans` has each
// level's plan as it was when the player last left it, and is frozen because every key copies the
// App.
pub type Session {
  pub readonly number: LevelNumber,
  pub readonly level: Level,
  pub readonly game: Game,
  pub readonly editor: Editor,
  pub readonly has_begun: Bool = false,  // a move has been made or a plan changed, on any level
  past: List<Game> = [],
  best_scores: Map<LevelNumber, Int> = Map(),
  left_plans: Frozen<Map<LevelNumber, Plan>> = Frozen.of(Map()),
}
  // The player is always on the level's own shift, even after an undo, so its target can be won.
  claim identical(@game.shift, @level.shift)
  claim every earlier in @past { identical(earlier.shift, @level.shift) }
  // The player's game never goes on past a beat at which a gauge was over its limit.
  claim heeds_limits(@game) and every earlier in @past { heeds_limits(earlier) }
  // A plan always has a move for each beat of its own level, however it came back.
  claim @editor.plan.moves.size == @level.shift.beats and @level.shift.beats == beats_on(@number)
  claim every number, plan in @left_plans.value { plan.moves.size == beats_on(number) }
  // Nothing that's done on one level changes or forgets another level's plan.
  claim every method {
    every number, plan in (old @left_plans).value {
      number == old @number
        or (@left_plans.value.get(number) == plan and (number != @number or @editor.plan == plan))
    }
  }
  // A level's best score never goes down, and is never forgotten.
  claim every method {
    every number, score in old @best_scores {
      @best_scores.get(number) is some(now) and now >= score
    }
  }

fn beats_on(number: LevelNumber) -> Int { campaign.level_at(number).shift.beats }

pub fn Session.new(number: LevelNumber) -> Session {
  first = campaign.level_at(number)
  Session {
    number,
    level: first,
    game: Game.new(first.shift),
    editor: Editor.new(Plan.new(first.shift)),
  }
}

// A move that the game doesn't allow is ignored.
pub fn Session.play(edit self, move: Move) {
  // A decision changes the plan only at its own beat, and leaves no edit to take back.
  claim if (old @game).phase() is :open {
    has_no_edits(@editor) and every beat, planned in old @editor.plan.moves {
      @editor.plan.moves[beat] == if beat == old @game.beat { move } else { planned }
    }
  } else {
    keeps_plan(@editor, old @editor)
  }

  // Rolling on isn't a decision, so one undo goes back over all of it, and it isn't in the plan.
  if @game.phase() is :open {
    @past.push(@game)
    @editor.record(@game.beat, move)
    @has_begun = true
  }

  if @game.play(move) and @game.is_over() {
    score = @game.score()
    edit best = @best_scores.get_or_insert(@number, score)
    best = max(best, score)
  }
}

// If the last trucks are rolling, ends the shift just as waiting would, even in an overload.
pub fn Session.skip_wait(edit self) {
  claim if (old @game).phase() is :clearing {
    follows(@game, old @game, []) and holds_until(old @game, @game.beat)
  } else {
    identical(self, old self)
  }

  claim counts_rolling_shift(self, old self)

  // It isn't a decision, so it's neither in the plan nor a step for undo.
  claim keeps_plan(@editor, old @editor) and identical(@past, old @past) and @number == old @number

  while @game.phase() is :clearing {
    invariant if @game.phase() is :clearing or @game.beat == old @game.beat {
      identical(@best_scores, old @best_scores)
    } else {
      counts_score(self, old self, score_at(old @game, @game.beat))
    }

    @play(:hold)
  }
}

// If the last trucks were rolling, the score that waiting gives has counted toward their level's
// best. No other best score is different.
spec fn counts_rolling_shift(after: Session, before: Session) -> Bool {
  if before.game.phase() is not :clearing {
    return identical(after.best_scores, before.best_scores)
  }

  any end: Int {
    holds_until(before.game, end) and counts_score(after, before, score_at(before.game, end))
  }
}

spec fn counts_score(after: Session, before: Session, score: Int) -> Bool {
  (now, earlier) = (after.best_scores, before.best_scores)
  now.get(before.number) is some(best)
    and best == max(score, earlier.get(before.number) else score)
    and every other: LevelNumber {
      other == before.number or now.get(other) == earlier.get(other)
    }
}

pub fn Session.undo(edit self) {
  claim identical(@best_scores, old @best_scores) and keeps_plan(@editor, old @editor)

  if @past.pop() is some(earlier) { @game = earlier }
}

// A shift whose last trucks are rolling counts toward the best score.
pub fn Session.restart(edit self) {
  claim counts_rolling_shift(self, old self) and keeps_plan(@editor, old @editor)

  @skip_wait()
  @game = Game.new(@level.shift)
  @past.clear()
}

// Planning has left the level, the game and the best scores as they were.
spec fn is_same_but_for_plan(after: Session, before: Session) -> Bool {
  identical((after.number, after.level, after.game), (before.number, before.level, before.game))
    and identical((after.past, after.best_scores), (before.past, before.best_scores))
}

pub fn Session.open_plan(edit self) {
  claim is_same_but_for_plan(self, old self) and keeps_plan(@editor, old @editor)

  if @game.phase() is :open { @editor.open() }
}

pub fn Session.close_plan(edit self) {
  claim is_same_but_for_plan(self, old self) and keeps_plan(@editor, old @editor)

  @editor.close()
}

pub fn Session.edit_plan(edit self, command: Command) {
  claim is_same_but_for_plan(self, old self)

  // It's a step for undo just if it changes the plan.
  claim remembers_edit(@editor, old @editor, @game)

  if @editor.apply(@game, command) { @has_begun = true }
}

pub fn Session.undo_edit(edit self) {
  claim is_same_but_for_plan(self, old self)
  claim if can_undo(old @editor) {
    takes_back_edit(@editor, old @editor, @game)
  } else {
    identical(self, old self)
  }

  @editor.undo(@game)
}

// Closes the plan, and really makes the moves before its cursor, while there's a decision left.
pub fn Session.play_plan(edit self) {
  claim @editor.cursor is none
    and @editor.plan == old @editor.plan
    and follows(@game, old @game, @editor.plan.moves)

  // Each move is a decision that undo can take back, and only running out of those stops it short.
  claim @past.size - old @past.size == @game.beat - old @game.beat
  claim if old @editor.cursor is some(cursor) {
    made = @game.beat - old @game.beat
    made == cursor or (made < cursor and @game.phase() is not :open)
  }

  cursor = @editor.cursor else return
  @editor.close()
  for made in 0..cursor {
    invariant @editor.cursor is none
      and @editor.plan == old @editor.plan
      and follows(@game, old @game, @editor.plan.moves)
    invariant @game.beat == old @game.beat + made and @past.size == old @past.size + made

    if @game.phase() is not :open { break }
    @play(@editor.plan.next_move(@game))
  }
}

// Returns the best score that a game on this level has ended with.
pub fn Session.best_score(self) -> Int? { @best_scores.get(@number) }

// Starts the level that's this many after the current one, if there is one, with the plan that was
// left there. A shift whose last trucks are rolling counts toward the best of the level that's
// left.
pub fn Session.change_level(edit self, step: Int) {
  claim if 1 <= old @number + step <= Int.max_value() {
    @number == old @number + step and counts_rolling_shift(self, old self)
  } else {
    identical(self, old self)
  }

  // The plan that's left is kept, a first visit has a new one, and no edit comes along.
  claim if @number != old @number {
    @left_plans.value.get(old @number) == old @editor.plan
      and ((old @left_plans).value.has(@number)
        or every move in @editor.plan.moves { move is :hold })
      and has_no_edits(@editor)
  }

  sum = @number.checked_add(step) else return
  number = LevelNumber.of(sum) else return
  @skip_wait()
  @left_plans.edit_value(plans => { plans[@number] = @editor.plan })
  self = Session {
    ..Session.new(number),
    best_scores: @best_scores,
    left_plans: @left_plans,
    has_begun: @has_begun,
  }

  if @left_plans.value.get(number) is some(left) { @editor = Editor.new(left) }
}
