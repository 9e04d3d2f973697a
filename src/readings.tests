// Checks that every reading is shown whole, and apart from its neighbors, however long it is.
import extra/tui { Frame }
import ./board { expect_meter, expect_preview, table_row }
import ./bridge { Bridge, Gauge, Weight }
import ./campaign { level_at }
import ./curves
import ./game { Game, Move }
import ./level { Level, Step }
import ./model { Model }
import ./plan { Plan }
import ./plan_board { expect_table }
import ./plan_table
import ./player { Grid, after }
import ./preview_table

test "a reading of -100 in the preview is apart from its neighbors, and under its beat" {
  var player = after(8, "ahdaaahahhdhaa")
  (beats, readings) = (table_row(player.grid(), 0), table_row(player.grid(), 2))
  expect readings.map(word => word.text).join(" ")
    == "-56 -100 -66 22 110 126 61 -27 -69 -56 -22 13 29 21 6 0"
  expect beats.map(word => word.text) == List.filled_by(16, at => "{at + 1}")
  expect readings.map(word => word.column) == beats.map(word => word.column)
}

test "a reading of -100 widens one column of the preview, and every column of the plan" {
  var player = after(8, "ahdaaahahhdhaa")
  last = table_row(player.grid(), 0)[15]
  expect last.text == "16" and last.column == 77

  _ = player.press("ta")
  (beats, readings) = (table_row(player.grid(), 0), table_row(player.grid(), 3))
  expect beats.map(word => word.text) == List.filled_by(13, at => "{at + 1}")
  expect beats.map(word => word.column) == List.filled_by(13, at => 18 + 5 * at)
  expect readings.map(word => word.text).join(" ")
    == "-56 -100 -66 22 110 126 61 -27 -69 -56 -22 13 29"
}

test "a reading of -102 on a meter is apart from its limit" {
  expect after(17, "taaaaaa").screen().contains(" -102 limit 44")
}

// These levels have every bridge.
type Lesson = Int where 1 <= it <= 8

// What enters on each beat.
type Traffic = List<Weight?> where it.size <= 16

// Returns a level that sends this traffic right across a lesson's bridge, with limits that nothing
// can pass. So its readings go further than any real game's, in both directions.
fn unlimited(lesson: Lesson, traffic: [Weight?]) -> Level {
  real = level_at(lesson).shift.bridge
  crossing = Bridge { ..real, gauges: real.gauges.map(gauge => Gauge { ..gauge, limit: 999 }) }
  convoy = traffic.map(truck => if truck is some(weight) { Step.admit(weight) } else { Step.hold })
  steps = convoy + List.filled(real.length, Step.hold) + [Step.admit(9)]
  Level.around("", "", crossing, steps, 0) else panic("nothing can pass these limits")
}

fn drawn(rows: Size, draw: fn(edit Frame)) -> Grid {
  var frame = Frame.new((80, rows))
  draw(edit frame)
  Grid.of(frame)
}

// Reads back each part of the screen that has readings, at every beat.
fn expect_legible(level: Level) {
  var game = Game.new(level.shift), model = Model.new(level)
  for move in level.solution {
    for index, gauge in model.gauges() {
      expect_meter(drawn(3, (edit frame) => curves.draw(edit frame, game, index)), model, gauge, 1)
    }

    expect_preview(drawn(7, (edit frame) => preview_table.draw(edit frame, game)), model)
    holds = List.filled(model.beats_left, Move.hold)
    planned = drawn(7, (edit frame) => plan_table.draw(edit frame, game, Plan.new(level.shift), 0))
    expect_table(planned, model.planned(holds), holds, 1)

    _ = game.play(move)
    model.advance(move)
  }
}

test "every reading is whole and apart, under any traffic" (lesson: Lesson, traffic: Traffic) {
  expect_legible(unlimited(lesson, traffic))
}

test "every reading is whole and apart, under convoys of the heaviest trucks" {
  expect_legible(unlimited(each(1..=8), List.filled(each(3, 4, 6, 16), some(Weight(9)))))
}
