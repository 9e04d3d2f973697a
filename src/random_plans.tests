// Makes random plans. It checks the screen against the model, and against what then happens.
import ./board { letters }
import ./lockstep { Action, Lockstep, Repeats, stroke_keys }
import ./plan_board { under_cursor }
import ./player { Player, StartingLevel, after, home, right, solution_keys }
import ./session_model { Stroke }

type Strokes = List<(Stroke, Repeats)> where it.size <= 8
data Turn { action: Action, strokes: Strokes, enters: Bool }
type Turns = List<Turn> where it.size <= 5

test "any mix of planning and play agrees with the model" (start: StartingLevel, turns: Turns) {
  var both = Lockstep.new(start)
  for turn in turns {
    both.act(turn.action)
    both.plan(turn.strokes, turn.enters)
    both.expect_shown()
  }
}

type Actions = List<Action> where it.size <= 3

test "whatever comes between, the plan and its undo agree with the model" (
  start: StartingLevel,
  strokes: Strokes,
  between: Actions,
) {
  var both = Lockstep.new(start)
  for action in [Action.move(:admit), :move(:hold)] { both.act(action) }
  both.plan([(Stroke.detour, Repeats(2))] + strokes, enters: false)
  for action in between { both.act(action) }
  while both.model.number != start {
    both.act(if both.model.number < start { :next_level } else { :previous_level })
  }

  if not both.model.shift.is_open() { both.act(:retry) }
  both.plan([(:undo, 1), (:undo, 2), (:undo, 20), (:undo, 20)], enters: false)
  both.expect_shown()
}

// The tests below need no model. They start with a level's safe sequence in the plan, and this many
// of its moves made.
fn planner(number: Int, made: Int, strokes: Strokes) -> Player {
  keys = solution_keys(number)
  var player = after(number, copy keys + "r" + keys[..made % keys.size] + "t")
  for (stroke, repeats) in strokes {
    _ = player.press(stroke_keys(stroke).repeat(1 + repeats % 3))
  }

  player
}

test "planning changes nothing in the game" (number: StartingLevel, made: u8, strokes: Strokes) {
  var player = planner(number, made, strokes), other = planner(number, made, [])
  _ = player.wait(20, 1s)
  for keys in ["t", "u", "u"] { expect player.press(keys) == other.press(keys) }
}

test "what the screen promises comes true" (number: StartingLevel, made: u8, strokes: Strokes) {
  var by_enter = planner(number, made, strokes), by_hand = planner(number, made, strokes)
  (start, verdict) = (copy by_hand.game(), by_hand.status())
  gauges = start.shift.bridge.gauges
  _ = by_hand.press("t")
  _ = by_enter.press(home)
  while not by_hand.game().is_over() {
    grid = by_enter.grid()
    column = List.filled_by(1 + gauges.size, row => under_cursor(grid, 1 + row).text)
    key = if column[0].starts_with("d") {
      "d"
    } else if column[0].bytes[0].is_digit() {
      "a"
    } else {
      "h"
    }

    screen = by_hand.press(key)
    is_past_table = by_hand.game().beat == start.shift.beats + start.shift.bridge.length
    for index, gauge in gauges {
      reading = if is_past_table { "0" } else { column[1 + index] }
      expect screen.contains(" {reading} limit {gauge.limit}")
    }

    _ = by_enter.press(right)
  }

  ended = by_hand.game()
  expect verdict.ends_with(", and scores {ended.score()} of {by_hand.app.session.level.target}.")
  if gauges.find_where(gauge => ended.reading(gauge) > gauge.limit) is some(index) {
    expect verdict.contains("overloads gauge {letters[index]} in {ended.beat - start.beat} beat")
    expect verdict.contains(", at {ended.reading(gauges[index])},")
  } else {
    expect verdict.starts_with("The plan is safe")
  }

  _ = by_enter.press("\r")
  expect by_enter.wait(17, 160ms) == by_hand.screen()
}
