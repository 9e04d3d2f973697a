// Plays by the keys, and checks the whole board against the model at every beat.
import ./board { expect_board }
import ./campaign { level_at }
import ./game { Move }
import ./model { Model }
import ./player { Player }

// These are the lessons, which have every bridge, and the first round of made-up levels.
const last_level = 12

// Makes the moves, and then holds until the shift is over.
fn play_through(number: Int, moves: [Move], rows: Int = 24) -> Model {
  var player = Player.new((80, rows), number), model = Model.new(level_at(number))
  expect_board(player.grid(), model)
  var beat = 0
  while model.allows(:hold) {
    move = if model.is_open() { moves.get(beat) else :hold } else { :hold }
    player.session.send_keys(move.name[..1])
    model.advance(move)
    expect_board(player.grid(), model)
    beat += 1
  }

  model
}

test "the board is right all through each level's solution, on a small screen and a tall one" {
  number = each(1..=last_level)
  level = level_at(number)
  expect play_through(number, level.solution, each(24, 50)).score() == level.target
}

test "the board is right when trucks are admitted at a steady pace, whatever that leads to" {
  pace = each(1..=5)
  moves = List.filled_by(60, beat => if beat % pace == 0 { Move.admit } else { Move.hold })
  _ = play_through(each(1..=last_level), moves)
}
