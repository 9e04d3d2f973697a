// What it means to follow a plan. This is for claims, and plays no Game, so that it can judge the
// code that does.
import ./bridge { Truck, Weight, within_limits }
import ./game { Game, Move }

pub spec data Standing { waiting: List<Weight>, admitted: List<Truck>, detours: Int }

// How things stand at a beat, if the plan's moves are made from `start` on, whatever the gauges
// read. Trucks take the admits and detours in line order, and one that has no truck is a hold.
pub spec fn standing(start: Game, moves: [Move], beat: Int) -> Standing {
  if beat <= start.beat {
    return Standing {
      waiting: start.waiting,
      admitted: start.admitted,
      detours: start.detoured.size,
    }
  }

  before = standing(start, moves, beat - 1)
  weight = before.waiting.first() else return before
  entered = Size.of(beat) else return before
  waiting = before.waiting[1..]
  match moves.get(beat - 1) else :hold {
    :admit => Standing {
      ..before,
      waiting,
      admitted: before.admitted + [Truck { weight, entered }],
    }
    :detour => Standing { ..before, waiting, detours: before.detours + 1 }
    :hold => before
  }
}

// The game has got from `start` to its beat by the plan's moves.
pub spec fn follows(game: Game, start: Game, moves: [Move]) -> Bool {
  now = standing(start, moves, game.beat)
  identical(game.shift, start.shift)
    and game.beat >= start.beat
    and game.waiting == now.waiting
    and game.admitted == now.admitted
    and game.detoured.size == now.detours
}

// At this beat no gauge is over its limit, and there's a decision to make or a truck on the deck.
pub spec fn goes_on(start: Game, moves: [Move], beat: Int) -> Bool {
  now = standing(start, moves, beat)
  within_limits(start.shift.bridge, now.admitted, beat)
    and ((beat < start.shift.beats and now.waiting.size > 0)
      or any truck in now.admitted { beat < truck.entered + start.shift.bridge.length })
}

// With nothing but holds from `start` on, this is the beat on which the shift ends.
pub spec fn holds_until(start: Game, end: Int) -> Bool {
  end >= start.beat
    and not goes_on(start, [], end)
    and every beat in start.beat..end { goes_on(start, [], beat) }
}

// The score at this beat, with nothing but holds from `start` on.
pub spec fn score_at(start: Game, beat: Int) -> Int {
  start.admitted.sum(truck => {
    if truck.entered + start.shift.bridge.length <= beat { truck.weight } else { 0 }
  }) - 3 * start.detoured.size
}
