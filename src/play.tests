// Plays by the keys, and checks the whole board against the model at every beat.
import ./board { expect_board, expect_status }
import ./campaign { level_at }
import ./game { Move }
import ./model { Model }
import ./player { Player, after, key_for }

// These are the lessons, which have every bridge, and the first round of made-up levels.
const last_level = 12

fn expect_screen(edit player: Player, model: Model) {
  grid = player.grid()
  expect_board(grid, model)
  expect_status(grid, model)
}

// Makes the moves, and then holds until the shift is over.
fn play_through(number: Int, moves: [Move], rows: Int = 24) -> Model {
  var player = Player.new((80, rows), number), model = Model.new(level_at(number))
  expect_screen(edit player, model)
  var beat = 0
  while model.allows(:hold) {
    move = if model.is_open() { moves.get(beat) else :hold } else { :hold }
    player.session.send_keys(key_for(move))
    model.advance(move)
    expect_screen(edit player, model)
    beat += 1
  }

  model
}

test "the board is right all through each level's solution, on a small screen and a tall one" {
  number = each(1..=last_level)
  level = level_at(number)
  expect play_through(number, level.solution, each(24, 50)).score() == level.target
}

test "the board is right when trucks are admitted at a steady pace, whatever that leads to" {
  pace = each(1..=5)
  moves = List.filled_by(60, beat => if beat % pace == 0 { Move.admit } else { Move.hold })
  _ = play_through(each(1..=last_level), moves)
}

// Level 6 has three gauges.
test "the warning is of the soonest overload, of whichever gauge" {
  // A, B and C would be passed in 1, 6 and 11 beats.
  expect after(6, "aa").status().starts_with("Gauge A will pass its limit in 1 beat ")

  // B and C would be passed in 7 and 12 beats.
  expect after(6, "ahhha").status().starts_with("Gauge B will pass its limit in 7 beats ")

  // A, B and C would be passed in 2, 7 and 1 beats.
  expect after(6, "ahdaahhhhhhhhda").status().starts_with("Gauge C will pass its limit in 1 beat ")
}

test "an overload names the gauge that was passed, with its own reading and limit" {
  expect after(6, "aaa").status().ends_with("Gauge A read 67, over its limit of 48.")
  expect after(6, "adaahhhhha").status().ends_with("Gauge B read 43, over its limit of 40.")
  expect after(6, "ahdaahhhhhhahdaa").status().ends_with("Gauge C read 51, over its limit of 48.")
}

test "an overload of two gauges at once names the first" {
  // C reads 50, and is over its limit too.
  expect after(6, "adaahahhhhhhaaa").status().ends_with("Gauge A read 91, over its limit of 48.")
}

test "the board is right when the gate closes on a line of trucks" {
  moves = [Move.detour] + List.filled(15, Move.hold) + [Move.admit]
  ended = play_through(1, moves)
  expect ended.score() == 1 and ended.line == [2, 5, 3]
}

// `play_on` follows the level's solution for a few beats, so that random games get far, and
// `hold_out` holds until the shift is over.
pub type Action =
  | move(Move)
  | play_on
  | hold_out
  | skip
  | undo
  | retry
  | next_level
  | previous_level

type Actions = List<Action> where it.size <= 30
pub type StartingLevel = Int where 1 <= it <= last_level

// The plans as they were before an edit, and the beats that are left where it was made.
pub data Edit { plans: Map<(Int, Int), Move>, beats_left: Int }

// `past` has the model as it was before each decision. `plans` has the moves by their level and the
// beats that are left before the gate closes, and any that it lacks is a hold.
pub data Visit {
  number: Int,
  model: Model,
  past: List<Model> = [],
  best: Map<Int, Int> = Map(),
  plans: Map<(Int, Int), Move> = Map(),
  edits: List<Edit> = [],
}

fn Visit.play(edit self, edit player: Player, move: Move) {
  player.session.send_keys(key_for(move))
  @make(move)
}

pub fn Visit.make(edit self, move: Move) {
  if not @model.allows(move) { return }
  if @model.is_open() {
    @past.push(@model)
    @plans[(@number, @model.beats_left)] = move
    @edits = []
  }

  @model.advance(move)
  if not @model.allows(:hold) {
    @best[@number] = max(@best.get(@number) else @model.score(), @model.score())
  }
}

fn Visit.roll_out(edit self) {
  while not @model.is_open() and @model.allows(:hold) { @make(:hold) }
}

fn Visit.start(edit self, number: Int) {
  @roll_out()
  if number != @number { @edits = [] }
  (@number, @model, @past) = (number, Model.new(level_at(number)), [])
}

pub fn Visit.act(edit self, edit player: Player, action: Action) {
  match action {
    :move(move) => @play(edit player, move)
    :play_on => for _ in 0..8 {
      beat = @model.level.shift.beats - @model.beats_left
      @play(edit player, @model.level.solution.get(beat) else :hold)
    }
    :hold_out => while @model.allows(:hold) { @play(edit player, :hold) }
    :skip => {
      player.session.send_keys("\r")
      @roll_out()
    }
    :undo => {
      player.session.send_keys("u")
      if @past.pop() is some(earlier) { @model = earlier }
    }
    :retry => {
      player.session.send_keys("r")
      @start(@number)
    }
    :next_level => {
      player.session.send_keys("n")
      @start(@number + 1)
    }
    :previous_level => {
      player.session.send_keys("p")
      if @number > 1 { @start(@number - 1) }
    }
  }
}

pub fn Visit.expect_shown(self, edit player: Player) {
  expect_screen(edit player, @model)
  header = player.grid().text(0)
  expect header.starts_with("Level {@number}: ")
  if @best.get(@number) is some(score) {
    expect header.contains(" Best {score} ")
  } else {
    expect not header.contains("Best")
  }
}

fn expect_visit(start: Int, actions: [Action], rows: Int = 24) {
  var player = Player.new((80, rows), start)
  var visit = Visit { number: start, model: Model.new(level_at(start)) }
  for action in actions {
    visit.act(edit player, action)
    visit.expect_shown(edit player)
  }
}

test "any play agrees with the model" (start: StartingLevel, actions: Actions, taller: u8) {
  expect_visit(start, actions, 24 + taller / 8)
}

test "undo goes back one decision at a time, from the end of a shift to its start" {
  expect_visit(5, [Action.play_on, :play_on, :play_on, :hold_out] + List.filled(21, Action.undo))
}

test "undo doesn't reach back into another level" {
  expect_visit(2, [:play_on, each(Action.next_level, :previous_level), :undo])
}

test "a best score may be negative, and a worse game or a change of level doesn't lose it" {
  expect_visit(2, [
    :move(:detour),
    :hold_out,
    :retry,
    :play_on,
    :hold_out,
    :retry,
    :hold_out,
    :next_level,
    :previous_level,
  ])
}
