import ./player { keys_for }

fn App.play_all(edit self, moves: [Move]) {
  for move in moves { @play(move) }
  while @game.phase() is :clearing { @play(:hold) }
}

test "undo takes back the last decision, wherever that led" (moves: List<Move>, last: Move) {
  var app = App.new(1)
  app.play_all(moves)
  if app.game.is_over() { app.undo() }
  before = copy app.game
  app.play_all([last])
  app.undo()
  expect app.game == before and before.phase() is :open
}

test "undo does nothing at the start, or after a restart" {
  var app = App.new(1)
  app.undo()
  app.play_all([:admit, :hold])
  app.restart()
  app.undo()
  expect app.game == App.new(1).game
}

test "each level keeps its best score" {
  var app = App.new(1)
  app.play(:admit)
  expect app.best_score() is none
  app.play_all([:admit, :admit, :hold])
  expect app.best_score() == 0
  for moves in [copy app.level.solution, List.filled(5, Move.detour)] {
    app.restart()
    app.play_all(moves)
    expect app.best_score() == 17
  }

  app.change_level(1)
  expect app.best_score() is none
  app.change_level(-1)
  expect app.best_score() == 17
}

test "there's no level before the first or after the last" {
  (number, step) = each((1, -1), (Int.max_value(), 1))
  var app = App.new(number)
  app.play(:hold)
  app.change_level(step)
  expect app.number == number and app.game.beat == 1
}

// Returns the plan as a letter for each beat, without the holds at its end.
fn App.planned(self) -> Text {
  keys_for(@plan.moves).replace("h", " ").trim_end().replace(" ", ".")
}

test "a plan starts with a hold for each beat until the gate closes" {
  expect App.new(1).plan.moves == List.filled(17, Move.hold)
}

test "a decision is written into the plan at its beat, and undo and retry leave it there" {
  var app = App.new(1)
  app.play_all([:admit, :hold, :detour, :admit])
  app.undo()
  expect app.planned() == "a.da"
  app.restart()
  expect app.planned() == "a.da"
  app.play_all([:hold, :admit])
  expect app.planned() == ".ada"
}

test "rolling on and refused moves aren't written into the plan" {
  var app = App.new(1)
  app.play_all(List.filled(6, Move.hold) + [Move.admit])
  app.restart()
  app.play_all([:detour, :detour, :detour, :detour, :admit, :detour])
  expect app.game.phase() is :finished and app.planned() == "dddda.a"

  app.restart()
  app.play_all([:admit, :admit, :admit, :hold, :detour, :detour])
  expect app.game.phase() is :overloaded and app.planned() == "aaa.a.a"
}

test "a level starts with a new plan, and has its own again when the player comes back" {
  var app = App.new(1)
  app.play(:admit)
  app.change_level(-1)
  expect app.planned() == "a"
  app.change_level(1)
  expect app.plan.moves == List.filled(25, Move.hold)
  app.play(:detour)
  app.change_level(-1)
  expect app.planned() == "a" and app.plan.moves.size == 17 and app.game == App.new(1).game
  app.play_all([:hold, :admit])
  app.change_level(1)
  expect app.planned() == "d"
  app.change_level(-1)
  expect app.planned() == ".a"
}
