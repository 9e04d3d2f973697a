// The player's session. This module knows nothing about the screen.
import ./campaign
import ./game { Game, Move }
import ./level { Level }

pub type App { pub readonly level: Level, pub readonly game: Game }

pub fn App.new() -> App {
  first = campaign.level_at(1)
  App { level: first, game: Game.new(first.shift) }
}

// A move that the game doesn't allow is ignored.
pub fn App.play(edit self, move: Move) { _ = @game.play(move) }
