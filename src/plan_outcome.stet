// What a plan would lead to, from where a game stands. This module knows nothing about the screen.
import ./bridge { Gauge, Weight, exact_reading }
import ./game { Game }
import ./plan { Plan }
import ./plan_spec { follows, goes_on, standing }

// Returns how many beats lie ahead, up to where a truck that's admitted on the gate's last beat
// would be on the last cell.
pub fn length(game: Game) -> Size { game.shift.beats - game.beat + game.shift.bridge.length - 1 }

// What a beat's move would do. It's `no_truck` for an admit or a detour that finds the line empty.
pub type Mark = admit(Weight) | hold | detour(Weight) | no_truck | closed

fn next_mark(game: Game, plan: Plan) -> Mark {
  move = plan.moves.get(game.beat) else return :closed
  if move is :hold { return :hold }
  weight = game.waiting.first() else return :no_truck
  if move is :admit { :admit(weight) } else { :detour(weight) }
}

// Returns the mark of each beat ahead.
pub fn marks(game: Game, plan: Plan) -> List<Mark> {
  var imagined = copy game, found = List<Mark>()
  for _ in 0..length(game) {
    found.push(next_mark(imagined, plan))
    imagined.advance(plan.next_move(imagined))
  }

  found
}

// Returns the reading after each beat ahead. They go on past an overload, as the preview's do.
pub fn readings(game: Game, plan: Plan, gauge: Gauge) -> List<Int> {
  claim result.size == game.shift.beats - game.beat + game.shift.bridge.length - 1
  claim are_exact(result, game, plan, gauge)

  var imagined = copy game, found = List<Int>()
  for ahead in 0..length(game) {
    invariant imagined.beat == game.beat + ahead and follows(imagined, game, plan.moves)
    invariant found.size == ahead and are_exact(found, game, plan, gauge)

    imagined.advance(plan.next_move(imagined))
    found.push(imagined.reading(gauge))
  }

  found
}

spec fn are_exact(readings: [Int], game: Game, plan: Plan, gauge: Gauge) -> Bool {
  every ahead, reading in readings {
    beat = game.beat + ahead + 1
    reading == exact_reading(gauge, standing(game, plan.moves, beat).admitted, beat)
  }
}

// Returns how things would stand after this many beats, even past an overload.
pub fn picture(game: Game, plan: Plan, beats: Size) -> Game {
  claim result.beat == game.beat + beats and follows(result, game, plan.moves)

  var imagined = copy game
  for ahead in 0..beats {
    invariant imagined.beat == game.beat + ahead and follows(imagined, game, plan.moves)

    imagined.advance(plan.next_move(imagined))
  }

  imagined
}

// Returns the game as the shift would end, whether it's finished or overloaded.
pub fn ending(game: Game, plan: Plan) -> Game {
  claim follows(result, game, plan.moves) and not goes_on(game, plan.moves, result.beat)
  claim every beat in game.beat..result.beat { goes_on(game, plan.moves, beat) }

  var imagined = copy game
  while not imagined.is_over() {
    invariant follows(imagined, game, plan.moves)
    invariant every beat in game.beat..imagined.beat { goes_on(game, plan.moves, beat) }

    imagined.advance(plan.next_move(imagined))
  }

  imagined
}

// Really makes the plan's moves to the end of the shift. Returns whether each was allowed, the
// gauge read what the plan said, and the shift ended when and as it said. It's here for its claim.
pub fn comes_true(start: Game, plan: Plan, gauge: Gauge) -> Bool {
  require plan.moves.size == start.shift.beats
  claim result

  (promised, ended) = (readings(start, plan, gauge), ending(start, plan))
  var game = copy start
  while not game.is_over() {
    invariant follows(game, start, plan.moves) and game.beat <= ended.beat

    ahead = game.beat - start.beat
    if not game.play(plan.next_move(game)) { return false }
    if ahead < promised.size and game.reading(gauge) != promised[ahead] { return false }
  }

  game.beat == ended.beat
    and game.phase() == ended.phase()
    and game.reading(gauge) == ended.reading(gauge)
    and game.score() == ended.score()
}
