// What the gauges will read after a move, if nothing else enters.
import ./bridge { Gauge, exact_reading, within_limits }
import ./game { Game, Move }

// Returns the reading at each of the next beats, or none if the move isn't allowed. There's one for
// each cell of the deck, since by then even a truck that enters now is about to leave.
//
// The readings go on past an overload, to show how much relief a companion would have to bring.
pub fn readings(game: Game, move: Move, gauge: Gauge) -> List<Int>? {
  claim (result is not none) == game.allows(move)
  claim if result is some(ahead) { ahead.size == game.shift.bridge.length }

  // Every reading is exact, even at a beat that the game wouldn't reach.
  claim if result is some(ahead) {
    every holds, reading in ahead {
      reading
        == exact_reading(gauge, game.admitted, game.beat + 1 + holds)
          + if move is :admit { game.waiting[0] * (gauge.line.get(holds) else 0) } else { 0 }
    }
  }

  var next = copy game
  if not next.play(move) { return none }
  List.filled_by(next.shift.bridge.length, holds => gauge.reading(next.admitted, next.beat + holds))
}

// A gauge, by its index, that will pass its limit in this many beats.
pub data Danger { gauge: Size, beats: Size }

// Returns the first overload that's coming, if the player only holds.
pub fn first_danger(game: Game) -> Danger? {
  // There's no false alarm, and no gauge is passed sooner than the warning says.
  claim if result is some(danger) {
    gauges = game.shift.bridge.gauges
    danger.beats > 0
      and danger.gauge < gauges.size
      and exact_reading(gauges[danger.gauge], game.admitted, game.beat + danger.beats)
        > gauges[danger.gauge].limit
  }

  claim if result is some(danger) {
    every beat in game.beat..game.beat + danger.beats {
      within_limits(game.shift.bridge, game.admitted, beat)
    }
  }

  // If there's no warning, the player can hold for any number of beats.
  claim if result is none and game.allows(:hold) {
    every beat: Int {
      if beat >= game.beat { within_limits(game.shift.bridge, game.admitted, beat) }
    }
  }

  var dangers = List<Danger>()
  for index, gauge in game.shift.bridge.gauges {
    invariant every earlier in 0..index {
      every beat in game.beat + 1..game.beat + 1 + game.shift.bridge.length {
        exact_reading(game.shift.bridge.gauges[earlier], game.admitted, beat)
            <= game.shift.bridge.gauges[earlier].limit
          or any danger in dangers { game.beat + danger.beats <= beat }
      }
    }

    ahead = try readings(game, :hold, gauge)
    prove every beat in game.beat + 1..game.beat + 1 + ahead.size {
      ahead[beat - game.beat - 1] == exact_reading(gauge, game.admitted, beat)
    }

    if ahead.find_where(reading => gauge.is_passed_by(reading)) is some(holds) {
      dangers.push(Danger { gauge: index, beats: holds + 1 })
    }
  }

  prove every gauge in game.shift.bridge.gauges {
    every beat: Int {
      if beat > game.beat + game.shift.bridge.length {
        exact_reading(gauge, game.admitted, beat) == 0
      }
    }
  }

  dangers.min_by(danger => danger.beats)
}

// Makes a move and then holds for as long as the game allows, and returns whether the gauge read
// what the preview said at every beat. It's here for its claim.
pub fn comes_true(take start: Game, move: Move, gauge: Gauge) -> Bool {
  claim result

  promised = readings(start, move, gauge) else return true
  var game = start
  if not game.play(move) { return false }
  spec first = game
  for holds, reading in promised {
    invariant game.beat == first.beat + holds and game.admitted == first.admitted

    if game.reading(gauge) != reading { return false }
    if not game.play(:hold) { break }
  }

  true
}
