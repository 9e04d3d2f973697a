import ./bridge { Weight }
import ./game { Shift }
import ./short_bridge { gauge_a, gauge_b, short_bridge }

fn after(queue: [Weight], moves: [Move], gauges: [Gauge] = [gauge_a]) -> Game {
  var game = Game.new(Shift { bridge: short_bridge(gauges), queue, beats: 10 })
  for move in moves { _ = game.play(move) }
  game
}

test "it shows the trucks on the deck, with or without the one at the gate" {
  game = after([2, 6], [:admit])
  expect readings(game, :hold, gauge_a) == [16, -8, -4, 0]
  expect readings(game, :detour, gauge_a) == [16, -8, -4, 0]
  expect readings(game, :admit, gauge_a) == [40, 40, -28, -12]
}

test "it goes on past an overload" {
  expect readings(after([7], []), :admit, gauge_a) == [28, 56, -28, -14]
}

test "it goes on past an overload of another gauge" {
  game = after([7], [], [gauge_a, gauge_b])
  expect readings(game, :admit, gauge_b) == [-14, -28, 56, 28]
}

test "there's no preview of admitting a truck when none is waiting" {
  expect readings(after([2], [:admit]), :admit, gauge_a) is none
}

test "it comes true in any game" (queue: List<Weight>, moves: List<Move>, move: Move) {
  expect comes_true(after(queue, moves), move, gauge_a)
}

test "it finds the overload that holding leads to" {
  expect first_danger(after([7, 1], [:admit])) == Danger { gauge: 0, beats: 1 }
  expect first_danger(after([5, 1], [:admit])) is none
}

test "it finds the soonest overload, whichever gauge is listed first" {
  expect first_danger(after([7], [:admit], [gauge_a, gauge_b])) == Danger { gauge: 0, beats: 1 }
  expect first_danger(after([7], [:admit], [gauge_b, gauge_a])) == Danger { gauge: 1, beats: 1 }
}

test "of two gauges that will be passed on the same beat, it finds the first" {
  expect first_danger(after([7], [:admit], [gauge_b, gauge_b])) == Danger { gauge: 0, beats: 2 }
}
