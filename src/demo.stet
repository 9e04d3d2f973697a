// Plays a level's known safe sequence, for the player to watch.
import ./bridge { within_limits }
import ./game { Game, Move, heeds_limits }
import ./level { Level, has_made }
import ./sequence

pub type Demo { pub readonly game: Game, solution: List<Move>, pub is_paused: Bool = false }
  claim heeds_limits(@game)

pub fn Demo.new(level: Level) -> Demo {
  Demo { game: Game.new(level.shift), solution: level.solution }
}

// Once the sequence has run out, the trucks only have to roll on.
pub fn Demo.next_move(self) -> Move { @solution.get(@game.beat) else :hold }

pub fn Demo.step(edit self) { _ = @game.play(@next_move()) }

// Watches a level's demo to its end, and returns whether it finished safely with the target score.
// It's here for its claims.
pub fn wins(level: Level) -> Bool {
  claim result
  claim terminates

  spec moves = level.solution
  var demo = Demo.new(level)
  while not demo.game.is_over() {
    invariant has_made(demo.game, level.shift, moves[..min(demo.game.beat, moves.size)])
    invariant within_limits(level.shift.bridge, demo.game.admitted, demo.game.beat)
    decreases moves.size + level.shift.bridge.length - demo.game.beat

    spec made = min(demo.game.beat + 1, moves.size)
    proof sequence.past_is_fixed(level.shift, moves, made, made)
    demo.step()
  }

  // The game can't have stopped partway, since the sequence's next move would have been allowed.
  spec beat = demo.game.beat
  prove if beat < moves.size { sequence.can_follow(level.shift, moves[..beat], moves[beat]) }
  prove beat >= moves.size
  prove moves[..min(beat, moves.size)] == moves
  prove demo.game.admitted == sequence.timetable(level.shift, moves)
  demo.game.phase() is :finished and demo.game.score() == level.target
}
