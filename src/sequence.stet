// What a safe sequence is, and what it scores. This is for claims, and doesn't use a Game, so that
// it can judge the code that plays one.
import ./bridge { Truck, exact_reading, within_limits }
import ./game { Move, Shift }

// The moves can all be made, they leave nothing to decide, and no gauge ever passes its limit,
// either while they're being made or afterward.
pub spec fn is_safe(shift: Shift, moves: [Move]) -> Bool {
  (every at, move in moves { can_follow(shift, moves[..at], move) })
    and not gate_is_open(shift, moves)
    and every beat: Int { within_limits(shift.bridge, timetable(shift, moves), beat) }
}

// The tonnes that the moves admit, less 3 for each detour.
pub spec fn points(shift: Shift, moves: [Move]) -> Int {
  timetable(shift, moves).sum(truck => truck.weight) - 3 * moves.count_of(:detour)
}

// The trucks that the moves admit. One that's admitted by the nth move enters at beat n.
pub spec fn timetable(shift: Shift, moves: [Move]) -> [Truck] {
  claim every truck in result { truck.entered <= moves.size }

  last = moves.last() else return []
  before = moves[..moves.size - 1]
  if last is :admit
      and shift.queue.get(trucks_taken(before)) is some(weight)
      and Size.of(moves.size) is some(entered) {
    timetable(shift, before) + [Truck { weight, entered }]
  } else {
    timetable(shift, before)
  }
}

pub spec fn trucks_taken(moves: [Move]) -> Int { moves.count(move => move is not :hold) }

pub spec fn gate_is_open(shift: Shift, moves: [Move]) -> Bool {
  moves.size < shift.beats and trucks_taken(moves) < shift.queue.size
}

// Behind a closed gate, the only move is to let a truck on the deck roll on.
pub spec fn can_follow(shift: Shift, before: [Move], move: Move) -> Bool {
  gate_is_open(shift, before)
    or (move is :hold and any truck in timetable(shift, before) {
      before.size < truck.entered + shift.bridge.length
    })
}

// A move doesn't change what the gauges read before it was made.
pub proof fn past_is_fixed(shift: Shift, moves: [Move], made: Int, beat: Int) {
  require 0 <= made <= moves.size and beat <= made
  claim every gauge in shift.bridge.gauges {
    exact_reading(gauge, timetable(shift, moves), beat)
      == exact_reading(gauge, timetable(shift, moves[..made]), beat)
  }

  if made < moves.size { past_is_fixed(shift, moves[..moves.size - 1], made, beat) }
}
