// One try at a shift: the game that's really being played, and its undo.
import ./game { Game, Move, Shift, heeds_limits }
import ./plan_spec { follows, holds_until }

// `past` has the game as it was before each of the player's decisions.
pub type Attempt { pub readonly game: Game, pub readonly past: List<Game> = [] }
  // Undo never leads to another shift.
  claim every earlier in @past { identical(earlier.shift, @game.shift) }
  // The player's game never goes on past a beat at which a gauge was over its limit.
  claim heeds_limits(@game) and every earlier in @past { heeds_limits(earlier) }

pub fn Attempt.new(shift: Shift) -> Attempt { Attempt { game: Game.new(shift) } }

// Returns false, and changes nothing, if the game doesn't allow the move.
pub fn Attempt.play(edit self, move: Move) -> Bool {
  // Rolling on isn't a decision, so one undo goes back over all of it.
  if @game.phase() is :open { @past.push(@game) }
  @game.play(move)
}

// Lets the last trucks roll until the shift is over, even by an overload.
pub fn Attempt.roll_out(edit self) {
  require @game.phase() is :clearing
  claim follows(@game, old @game, []) and holds_until(old @game, @game.beat)

  while @game.phase() is :clearing { _ = @game.play(:hold) }
}

pub fn Attempt.undo(edit self) {
  if @past.pop() is some(earlier) { @game = earlier }
}
