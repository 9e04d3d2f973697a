// Plays by the keys, and checks the whole board against the model at every beat.
import ./board { expect_board, expect_status }
import ./campaign { level_at }
import ./game { Move }
import ./lockstep { Action, Lockstep }
import ./model { Model }
import ./player { Player, StartingLevel, after, key_for, last_level }

fn expect_screen(edit player: Player, model: Model) {
  grid = player.grid()
  expect_board(grid, model)
  expect_status(grid, model)
}

// Makes the moves, and then holds until the shift is over.
fn play_through(number: Int, moves: [Move], rows: Int = 24) -> Model {
  var player = Player.new((80, rows), number), model = Model.new(level_at(number))
  expect_screen(edit player, model)
  var beat = 0
  while model.allows(:hold) {
    move = if model.is_open() { moves.get(beat) else :hold } else { :hold }
    player.terminal.send_keys(key_for(move))
    model.advance(move)
    expect_screen(edit player, model)
    beat += 1
  }

  model
}

test "the board is right all through each level's solution, on a small screen and a tall one" {
  number = each(1..=last_level)
  level = level_at(number)
  expect play_through(number, level.solution, each(24, 50)).score() == level.target
}

test "the board is right when trucks are admitted at a steady pace, whatever that leads to" {
  pace = each(1..=5)
  moves = List.filled_by(60, beat => if beat % pace == 0 { Move.admit } else { Move.hold })
  _ = play_through(each(1..=last_level), moves)
}

// Level 6 has three gauges.
test "the warning is of the soonest overload, of whichever gauge" {
  // A, B and C would be passed in 1, 6 and 11 beats.
  expect after(6, "aa").status().starts_with("Gauge A will pass its limit in 1 beat ")

  // B and C would be passed in 7 and 12 beats.
  expect after(6, "ahhha").status().starts_with("Gauge B will pass its limit in 7 beats ")

  // A, B and C would be passed in 2, 7 and 1 beats.
  expect after(6, "ahdaahhhhhhhhda").status().starts_with("Gauge C will pass its limit in 1 beat ")
}

test "an overload names the gauge that was passed, with its own reading and limit" {
  expect after(6, "aaa").status().ends_with("Gauge A read 67, over its limit of 48.")
  expect after(6, "adaahhhhha").status().ends_with("Gauge B read 43, over its limit of 40.")
  expect after(6, "ahdaahhhhhhahdaa").status().ends_with("Gauge C read 51, over its limit of 48.")
}

test "an overload of two gauges at once names the first" {
  // C reads 50, and is over its limit too.
  expect after(6, "adaahahhhhhhaaa").status().ends_with("Gauge A read 91, over its limit of 48.")
}

test "the board is right when the gate closes on a line of trucks" {
  moves = [Move.detour] + List.filled(15, Move.hold) + [Move.admit]
  ended = play_through(1, moves)
  expect ended.score() == 1 and ended.line == [2, 5, 3]
}

type Actions = List<Action> where it.size <= 30

fn expect_session(start: Int, actions: [Action], rows: Int = 24) {
  var both = Lockstep.new(start, rows)
  for action in actions {
    both.act(action)
    both.expect_shown()
  }
}

test "any play agrees with the model" (start: StartingLevel, actions: Actions, taller: u8) {
  expect_session(start, actions, 24 + taller / 8)
}

test "undo goes back one decision at a time, from the end of a shift to its start" {
  expect_session(5, [Action.play_on, :play_on, :play_on, :hold_out] + List.filled(21, Action.undo))
}

test "undo doesn't reach back into another level" {
  expect_session(2, [:play_on, each(Action.next_level, :previous_level), :undo])
}

test "a best score may be negative, and a worse game or a change of level doesn't lose it" {
  expect_session(2, [
    :move(:detour),
    :hold_out,
    :retry,
    :play_on,
    :hold_out,
    :retry,
    :hold_out,
    :next_level,
    :previous_level,
  ])
}
