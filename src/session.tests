import ./player { keys_for }

fn Session.play_all(edit self, moves: [Move]) {
  for move in moves { @play(move) }
  while @game().phase() is :clearing { @play(:hold) }
}

test "undo takes back the last decision, wherever that led" (moves: List<Move>, last: Move) {
  var session = Session.new(1)
  session.play_all(moves)
  if session.game().is_over() { session.undo() }
  before = copy session.game()
  session.play_all([last])
  session.undo()
  expect session.game() == before and before.phase() is :open
}

test "undo does nothing at the start, or after a restart" {
  var session = Session.new(1)
  session.undo()
  session.play_all([:admit, :hold])
  session.restart()
  session.undo()
  expect session.game() == Session.new(1).game()
}

test "each level keeps its best score" {
  var session = Session.new(1)
  session.play(:admit)
  expect session.best_score() is none
  session.play_all([:admit, :admit, :hold])
  expect session.best_score() == 0
  for moves in [copy session.level.solution, List.filled(5, Move.detour)] {
    session.restart()
    session.play_all(moves)
    expect session.best_score() == 17
  }

  session.change_level(1)
  expect session.best_score() is none
  session.change_level(-1)
  expect session.best_score() == 17
}

test "there's no level before the first or after the last" {
  (number, step) = each((1, -1), (Int.max_value(), 1))
  var session = Session.new(number)
  session.play(:hold)
  session.change_level(step)
  expect session.number == number and session.game().beat == 1
}

// Returns the plan as a letter for each beat, without the holds at its end.
fn Session.planned(self) -> Text {
  keys_for(@editor.plan.moves).replace("h", " ").trim_end().replace(" ", ".")
}

test "a plan starts with a hold for each beat until the gate closes" {
  expect Session.new(1).editor.plan.moves == List.filled(17, Move.hold)
}

test "a decision is written into the plan at its beat, and undo and retry leave it there" {
  var session = Session.new(1)
  session.play_all([:admit, :hold, :detour, :admit])
  session.undo()
  expect session.planned() == "a.da"
  session.restart()
  expect session.planned() == "a.da"
  session.play_all([:hold, :admit])
  expect session.planned() == ".ada"
}

test "rolling on and refused moves aren't written into the plan" {
  var session = Session.new(1)
  session.play_all(List.filled(6, Move.hold) + [Move.admit])
  session.restart()
  session.play_all([:detour, :detour, :detour, :detour, :admit, :detour])
  expect session.game().phase() is :finished and session.planned() == "dddda.a"

  session.restart()
  session.play_all([:admit, :admit, :admit, :hold, :detour, :detour])
  expect session.game().phase() is :overloaded and session.planned() == "aaa.a.a"
}

test "a level starts with a new plan, and has its own again when the player comes back" {
  var session = Session.new(1)
  session.play(:admit)
  session.change_level(-1)
  expect session.planned() == "a"
  session.change_level(1)
  expect session.editor.plan.moves == List.filled(25, Move.hold)
  session.play(:detour)
  session.change_level(-1)
  expect session.planned() == "a"
    and session.editor.plan.moves.size == 17
    and session.game() == Session.new(1).game()
  session.play_all([:hold, :admit])
  session.change_level(1)
  expect session.planned() == "d"
  session.change_level(-1)
  expect session.planned() == ".a"
}
