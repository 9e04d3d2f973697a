// What a plan would lead to, from where a game stands. This module knows nothing about the screen.
import ./bridge { Gauge, Weight }
import ./game { Game }
import ./plan { Plan }

// Returns how many beats lie ahead, up to where a truck that's admitted on the gate's last beat
// would be on the last cell.
pub fn length(game: Game) -> Size { game.shift.beats - game.beat + game.shift.bridge.length - 1 }

// What a beat's move would do. It's `no_truck` for an admit or a detour that finds the line empty.
pub type Mark = admit(Weight) | hold | detour(Weight) | no_truck | closed

fn next_mark(game: Game, plan: Plan) -> Mark {
  move = plan.moves.get(game.beat) else return :closed
  if move is :hold { return :hold }
  weight = game.waiting.first() else return :no_truck
  if move is :admit { :admit(weight) } else { :detour(weight) }
}

// Returns the mark of each beat ahead.
pub fn marks(game: Game, plan: Plan) -> List<Mark> {
  var imagined = copy game, found = List<Mark>()
  for _ in 0..length(game) {
    found.push(next_mark(imagined, plan))
    imagined.advance(plan.next_move(imagined))
  }

  found
}

// Returns the reading after each beat ahead. They go on past an overload, as the preview's do.
pub fn readings(game: Game, plan: Plan, gauge: Gauge) -> List<Int> {
  var imagined = copy game, found = List<Int>()
  for _ in 0..length(game) {
    imagined.advance(plan.next_move(imagined))
    found.push(imagined.reading(gauge))
  }

  found
}

// Returns how things would stand after this many beats, even past an overload.
pub fn picture(game: Game, plan: Plan, beats: Size) -> Game {
  var imagined = copy game
  for _ in 0..beats { imagined.advance(plan.next_move(imagined)) }
  imagined
}

// Returns the game as the shift would end, whether it's finished or overloaded.
pub fn ending(game: Game, plan: Plan) -> Game {
  var imagined = copy game
  while not imagined.is_over() { imagined.advance(plan.next_move(imagined)) }
  imagined
}
