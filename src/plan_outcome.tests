import ./campaign { level_at }
import ./game { Move }
import ./model { Model }
import ./player { StartingLevel }

// Returns a level's game at its start, and a plan that begins with these moves.
fn planned(number: Int, moves: [Move]) -> (Game, Plan) {
  shift = level_at(number).shift
  var plan = Plan.new(shift)
  for beat, move in moves.first_items(shift.beats) { plan.write(beat, move) }
  (Game.new(shift), plan)
}

test "trucks take the admits and detours in line order, until none is left" {
  (game, plan) = planned(1, [:admit, :hold, :detour, :admit, :admit, :detour, :admit, :detour])
  found = marks(game, plan)
  expect found[..6] == [:admit(3), :hold, :detour(4), :admit(2), :admit(5), :detour(3)]
  expect found[6..9] == [:no_truck, :no_truck, :hold]
  expect found[16] == :hold and found[17..] == List.filled(13, Mark.closed)
}

test "the readings and the picture go on past an overload, but the shift ends at it" {
  (game, plan) = planned(2, [:admit, :hold, :hold, :admit])
  gauge = game.shift.bridge.gauges[0]
  expect readings(game, plan, gauge)[..8] == [8, 16, 24, 44, 48, 52, 56, 28]
  expect picture(game, plan, 7).reading(gauge) == 56
  ended = ending(game, plan)
  expect ended.phase() is :overloaded and ended.beat == 4 and ended.score() == 0
}

test "a truck that's admitted on the gate's last beat scores, though the table ends before that" {
  (game, plan) = planned(1, List.filled(16, Move.hold) + [Move.admit])
  expect length(game) == 30 and readings(game, plan, game.shift.bridge.gauges[0])[29] == -3
  expect picture(game, plan, 30).score() == 0 and ending(game, plan).score() == 3
}

type Slips = List<(u8, Move)> where it.size <= 6

// A few slips in a safe sequence give plans that get far before they go wrong.
test "it agrees with the model, from any beat of any plan" (number: StartingLevel, slips: Slips) {
  var (game, plan) = planned(number, level_at(number).solution)
  var model = Model.new(level_at(number))
  for (beat, move) in slips { plan.write(beat % plan.moves.size, move) }
  while model.is_open() {
    moves = plan.moves[game.beat..]
    for gauge in model.gauges() {
      expect comes_true(game, plan, gauge)
      expect readings(game, plan, gauge)
        == model.planned(moves)[1..].map(later => later.reading(gauge))
    }

    (ended, expected) = (ending(game, plan), model.ending(moves))
    expect ended.score() == expected.score()
    expect ended.beat == game.shift.beats - expected.beats_left
    expect game.play(moves[0])
    model.advance(moves[0])
  }
}
