// Plays a level's known safe sequence, for the player to watch.
import ./game { Game, Move }
import ./level { Level }

pub type Demo { pub readonly game: Game, solution: List<Move>, pub is_paused: Bool = false }

pub fn Demo.new(level: Level) -> Demo {
  Demo { game: Game.new(level.shift), solution: level.solution }
}

// Once the sequence has run out, the trucks only have to roll on.
pub fn Demo.next_move(self) -> Move { @solution.get(@game.beat) else :hold }

pub fn Demo.step(edit self) { _ = @game.play(@next_move()) }
