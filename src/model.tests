// A plain model of a shift, written from NOTES.md. It keeps a weight for each cell and shifts them
// along, and it calls none of the game's code.
import ./bridge { Gauge }
import ./game { Move }
import ./level { Level }

// An empty cell of the `deck` has a weight of 0.
pub data Model {
  level: Level,
  deck: List<Int>,
  line: List<Int>,
  beats_left: Int,
  delivered: Int = 0,
  detours: Int = 0,
}

pub fn Model.new(level: Level) -> Model {
  Model {
    level,
    deck: List.filled(level.shift.bridge.length, 0),
    line: level.shift.queue.map(weight => Int(weight)),
    beats_left: level.shift.beats,
  }
}

// Returns how many beats have gone by.
pub fn Model.beat(self) -> Int { @level.shift.beats - @beats_left }

pub fn Model.gauges(self) -> [Gauge] { @level.shift.bridge.gauges }

pub fn Model.reading(self, gauge: Gauge) -> Int {
  var total = 0
  for cell, weight in @deck { total += weight * gauge.line[cell] }
  total
}

// Returns the index of the first gauge that's over its limit.
pub fn Model.passed_gauge(self) -> Int? {
  @gauges().find_where(gauge => @reading(gauge) > gauge.limit)
}

pub fn Model.is_too_heavy(self, weight: Int) -> Bool {
  @gauges().any(gauge => gauge.line.any(influence => weight * influence > gauge.limit))
}

pub fn Model.score(self) -> Int { @delivered - 3 * @detours }

pub fn Model.is_open(self) -> Bool {
  @passed_gauge() is none and @beats_left > 0 and not @line.is_empty()
}

pub fn Model.allows(self, move: Move) -> Bool {
  @is_open() or (move is :hold and @passed_gauge() is none and @deck.any(weight => weight > 0))
}

// Takes a beat, whether or not the rules allow it.
pub fn Model.advance(edit self, move: Move) {
  weight = if move is :hold { 0 } else { @line.remove(0) }
  @deck.insert(0, if move is :admit { weight } else { 0 })
  @delivered += @deck.remove(@deck.size - 1)
  @beats_left -= 1
  if move is :detour { @detours += 1 }
}

// Returns the model at each beat of making this move and then holding, for as many beats as the
// deck has cells. It doesn't stop at an overload.
pub fn Model.ahead(self, move: Move) -> List<Model> {
  var next = copy self, models = List<Model>()
  for holds in 0..@deck.size {
    next.advance(if holds == 0 { move } else { :hold })
    models.push(next)
  }

  models
}

// Returns the model as it is, and then after each beat of the plan's table. `moves` runs from the
// next beat until the gate closes. It doesn't stop at an overload.
pub fn Model.planned(self, moves: [Move]) -> List<Model> {
  var next = copy self, models: List<Model> = [self]
  for move in copy moves + List.filled(@deck.size - 1, Move.hold) {
    next.advance(if next.line.is_empty() { :hold } else { move })
    models.push(next)
  }

  models
}

// Returns the model at the end of the shift, if it goes by these moves.
pub fn Model.ending(self, moves: [Move]) -> Model {
  var next = copy self, made = 0
  while next.allows(:hold) {
    next.advance(if next.is_open() { moves[made] } else { :hold })
    made += 1
  }

  next
}
