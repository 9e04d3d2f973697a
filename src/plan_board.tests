// Reads the open plan back from an 80-column screen, and compares it with the model.
import ./board { Word, color_of, expect_picture, label_of, letters, status_of, table_row }
import ./game { Move }
import ./model { Model }
import ./player { Grid }

fn beat_of(word: Word) -> Int { word.text.to_int() else panic("a beat isn't a number") }

// Returns what a row of the table has in the cursor's column. Row 0 has the beats.
pub fn under_cursor(grid: Grid, row: Int) -> Word {
  ruler = table_row(grid, 0)
  at = ruler.find_where(word => word.style.reverse) else panic("there's no cursor")
  expect ruler.count(word => word.style.reverse) == 1
  table_row(grid, row)[at]
}

// Returns the beat that the cursor is on, as the table counts it.
pub fn cursor_of(grid: Grid) -> Int { beat_of(under_cursor(grid, 0)) }

// `moves` runs from the next beat until the gate closes, and `cursor` counts from 1.
pub fn expect_plan(grid: Grid, model: Model, moves: [Move], cursor: Int) {
  header = grid.text(0)
  expect header.contains("Planning ")
  expect header.ends_with(
    " Score {model.score()} of {model.level.target}   Gate closes in {model.beats_left}"
  )

  models = model.planned(moves)
  expect_picture(grid, models[cursor - 1])
  expect_table(grid, models, moves, cursor)
  expect status_of(grid) == verdict_for(model, moves)
}

pub fn expect_table(grid: Grid, models: [Model], moves: [Move], cursor: Int) {
  ruler = table_row(grid, 0)
  (first, last) = (beat_of(ruler[0]), beat_of(ruler[ruler.size - 1]))
  expect ruler.map(word => beat_of(word)) == List.filled_by(ruler.size, at => first + at)
  expect cursor_of(grid) == cursor and first >= 1
  expect min(cursor + 10, models.size - 1) <= last < models.size

  gauges = models[0].gauges()
  top = grid.find_row("Beats ahead") else panic("there's no table")
  for row in 1..2 + gauges.size {
    expect grid.text(top + row, 0, 12) == if row == 1 { "Plan" } else { letters[row - 2] }
    expect table_row(grid, row).map(word => word.column) == ruler.map(word => word.column)
  }

  for at, word in table_row(grid, 1) {
    expect_move(word, models[first + at - 1], moves.get(first + at - 1))
    expect word.style.reverse == (first + at == cursor)
  }

  for index, gauge in gauges {
    for at, word in table_row(grid, 2 + index) {
      reading = models[first + at].reading(gauge)
      expect word.text == "{reading}" and word.style.reverse == (reading > gauge.limit)
      expect word.style.reverse == (word.style.color is :red)
    }
  }
}

fn expect_move(word: Word, before: Model, move: Move?) {
  if move is none {
    expect word.text == "×"
  } else if move is some(:hold) {
    expect word.text == "."
  } else if before.line.first() is some(weight) {
    prefix = if move is some(:detour) { "d" } else { "" }
    expect word.text == prefix + label_of(before, weight)
    expect word.style.color == color_of(before, weight)
  } else {
    expect word.text == "?"
  }
}

fn verdict_for(model: Model, moves: [Move]) -> Text {
  scores = "and scores {model.ending(moves).score()} of {model.level.target}."
  for beats, later in model.planned(moves) {
    if later.passed_gauge() is some(index) {
      when = if beats == 1 { "1 beat" } else { "{beats} beats" }
      reading = later.reading(later.gauges()[index])
      return "The plan overloads gauge {letters[index]} in {when}, at {reading}, {scores}"
    }
  }

  "The plan is safe, {scores}"
}
