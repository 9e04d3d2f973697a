// Reads each part of the board back from an 80-column screen, and compares it with the model.
import extra/tui { Color, Style }
import ./bridge { Gauge }
import ./game { Move }
import ./model { Model }
import ./player { Grid }

pub const letters: [Str; 3] = ["A", "B", "C"]

// The first of a cell's four columns, which is the same in every part of the board.
fn column_of(cell: Int) -> Int { 16 + 4 * cell }

pub fn expect_board(grid: Grid, model: Model) {
  expect_header(grid, model)
  expect_picture(grid, model)
  expect_preview(grid, model)
}

// Checks the line, the bridge and the gauges.
pub fn expect_picture(grid: Grid, model: Model) {
  expect_scene(grid, model)
  for index, gauge in model.gauges() {
    title_row = grid.find_row("{letters[index]}  {gauge.name}") else panic("a gauge has no title")
    expect_meter(grid, model, gauge, title_row + 1)
    expect_curve(grid, gauge, title_row + 2)
    expect_boxes(grid, model, gauge, title_row + 2)
  }
}

fn expect_header(grid: Grid, model: Model) {
  gate = if model.is_open() { "Gate closes in {model.beats_left}" } else { "Gate closed" }
  expect grid.text(0).contains(": {model.level.title} ") and not grid.text(0).contains("Planning")
  expect grid.text(0).ends_with(" Score {model.score()} of {model.level.target}   {gate}")
}

pub fn color_of(model: Model, weight: Int) -> Color {
  if model.is_too_heavy(weight) { :magenta } else { :yellow }
}

pub fn label_of(model: Model, weight: Int) -> Text {
  if model.is_too_heavy(weight) { "{weight}!" } else { "{weight}t" }
}

fn expect_truck(grid: Grid, model: Model, row: Int, column: Int, weight: Int) {
  expect grid.text(row, column, 4) == if weight > 0 { "{label_of(model, weight)}▙" } else { "" }
  if weight > 0 {
    expect grid.style(row, column).color == color_of(model, weight)
  }
}

pub fn expect_scene(grid: Grid, model: Model) {
  deck_row = grid.find_row("▀▀▀") else panic("there's no deck")
  (line_row, truck_row) = (deck_row - 3, deck_row - 2)
  for cell, weight in model.deck {
    expect_truck(grid, model, truck_row, column_of(cell), weight)
  }

  past_deck = column_of(model.deck.size)
  expect grid.text(truck_row, past_deck, 80 - past_deck) == ""

  expect grid.text(truck_row, 14, 1) == if model.is_open() { "●" } else { "×" }
  for place in 0..3 {
    expect_truck(grid, model, truck_row, 10 - 4 * place, model.line.get(place) else 0)
  }

  expect grid.text(line_row, 16, 64) == model.line.map(weight => label_of(model, weight)).join(" ")
  for place, weight in model.line {
    expect grid.style(line_row, 16 + 3 * place).color == color_of(model, weight)
  }

  // The deck breaks at each gauge that's over its limit, and at no other.
  for index, gauge in model.gauges() {
    column = column_of(gauge.cell) + 1
    expect grid.text(deck_row, column, 1) == letters[index]
    is_over = model.reading(gauge) > gauge.limit
    expect (grid.style(deck_row, column).color is :red) == is_over
    expect (grid.text(deck_row, column - 2, 5) == "▚ {letters[index]} ▞") == is_over
  }
}

pub fn expect_meter(grid: Grid, model: Model, gauge: Gauge, row: Int) {
  reading = model.reading(gauge)
  expect grid.text(row, 0, 16) == "{reading} limit {gauge.limit}"
  expect (grid.style(row, 3).color is :red) == (reading > gauge.limit)
  filled = (12 * reading / gauge.limit).clamp(0, 12)
  expect grid.text(row + 1, 0, 16) == "━".repeat(filled) + "─".repeat(12 - filled)
}

const blocks = " ▁▂▃▄▅▆▇█".char_list()

// Returns how far a curve reaches above its axis in this column, in eighths of a row. A dip is
// negative, and is drawn by inverting blocks. `axis` is the first row below the axis.
fn height_at(grid: Grid, axis: Int, column: Int) -> Int {
  var height = 0
  for row in reverse 0..axis {
    spot = grid.rows[row][column]
    if spot.style.color is not :red { break }
    height += blocks.find(spot.symbol) else 0
  }

  for row in axis..grid.rows.size {
    spot = grid.rows[row][column]
    if spot.style.color is not :cyan or not spot.style.reverse { break }
    height -= 8 - (blocks.find(spot.symbol) else 8)
  }

  height
}

// A unit of influence is a quarter of a row, or half of one where there's room.
fn expect_curve(grid: Grid, gauge: Gauge, axis: Int) {
  heights = List.filled_by(gauge.line.size, cell => height_at(grid, axis, column_of(cell) + 1))
  expect [2, 4].any(eighths => heights == gauge.line.map(influence => eighths * influence))
}

// A cell with a truck has a box with what the truck adds, and any other shows its influence.
fn expect_boxes(grid: Grid, model: Model, gauge: Gauge, axis: Int) {
  for cell, weight in model.deck {
    influence = gauge.line[cell]
    (row, column) = (if influence > 0 { axis } else { axis - 1 }, column_of(cell))
    style = grid.style(row, column + 1)
    expect style.reverse == (weight > 0)
    if weight > 0 {
      expect grid.text(row, column, 3) == "{weight * influence}"
      expect style.color == color_of(model, weight)
    } else {
      expect grid.text(row, column, 2) == "{influence}"
    }
  }
}

// Some text between spaces, with the place and the style of its last character.
pub data Word { text: Text, column: Int, style: Style }

// Returns a row of the preview or the plan's table, without its name. Row 0 has the beats.
pub fn table_row(grid: Grid, row: Int) -> List<Word> {
  ruler = grid.find_row("Beats ahead") else panic("there's no table")
  var words = List<Word>(), text = ""
  spots = grid.rows[ruler + row]
  for column in 12..80 {
    if spots[column].symbol == ' ' { continue }
    text.push_char(spots[column].symbol)
    if column == 79 or spots[column + 1].symbol == ' ' {
      words.push(Word { text: replace(edit text, ""), column, style: spots[column].style })
    }
  }

  words
}

pub fn expect_preview(grid: Grid, model: Model) {
  found = grid.find_row("Beats ahead")
  expect (found is not none) == model.allows(:hold)
  top = found else return
  ruler = table_row(grid, 0)
  expect_ruler(ruler, model)

  var row = 0
  for move in [Move.admit, :hold] {
    for index, gauge in model.gauges() {
      row += 1
      if not model.allows(move) {
        expect grid.text(top + row) == ""
        continue
      }

      expect grid.text(top + row, 0, 11) == if index == 0 { "If {move}" } else { "" }
      expect grid.text(top + row, 11, 1) == letters[index] and grid.text(top + row, 12, 1) == ""
      (words, ahead) = (table_row(grid, row), model.ahead(move))
      expect words.map(word => word.column) == ruler.map(word => word.column)
      for at, word in words {
        reading = ahead[at].reading(gauge)
        expect word.text == "{reading}" and word.style.reverse == (reading > gauge.limit)
        expect word.style.reverse == (word.style.color is :red)
      }
    }
  }
}

fn expect_ruler(ruler: [Word], model: Model) {
  expect ruler.map(word => word.text) == List.filled_by(ruler.size, at => "{at + 1}")

  // The most characters that each beat has in any row.
  var longest = List.filled_by(model.deck.size, at => "{at + 1}".size)
  for move in [Move.admit, :hold].filter(move => model.allows(move)) {
    for at, later in model.ahead(move) {
      for gauge in model.gauges() {
        longest[at] = max(longest[at], "{later.reading(gauge)}".size)
      }
    }
  }

  // Without a reading of -100 or less, each number ends under the middle of its cell.
  if longest.all(size => size <= 3) {
    expect ruler.map(word => word.column) == List.filled_by(longest.size, at => column_of(at) + 1)
  }

  // A beat is left out only if no spacing would fit it in the 68 columns after the gauges' letters.
  expect ruler.size == longest.size or longest[..ruler.size + 1].sum(size => size + 1) > 68
}

fn keys_row(grid: Grid) -> Int { grid.find_row("q quit") else panic("there are no keys") }

pub fn keys_of(grid: Grid) -> Text { grid.text(keys_row(grid)) }

// The status line is the last one above the keys.
pub fn status_of(grid: Grid) -> Text { grid.text(keys_row(grid) - 1) }

pub fn expect_status(grid: Grid, model: Model) { expect status_of(grid) == status_for(model) }

fn status_for(model: Model) -> Text {
  if model.allows(:hold) and warning_for(model) is some(warning) {
    return warning
      + if model.is_open() { " if nothing else enters!" } else { "! Enter skips the wait." }
  }

  if model.is_open() { return model.level.tip }
  if model.allows(:hold) {
    return "The last trucks are rolling across. Enter skips the wait."
  }

  earned = (3 * model.score() / model.level.target).clamp(0, 3)
  stars = "★".repeat(earned) + "☆".repeat(3 - earned)
  if model.passed_gauge() is some(index) {
    gauge = model.gauges()[index]
    strain = "Gauge {letters[index]} read {model.reading(gauge)}"
    return "{stars} Overload! {strain}, over its limit of {gauge.limit}."
  }

  detoured = if model.detours > 0 { ", {model.detours} detoured" } else { "" }
  left = if model.line.size > 0 { ", {model.line.size} left in line" } else { "" }
  "{stars} Shift over: {model.delivered}t delivered{detoured}{left}."
}

fn warning_for(model: Model) -> Text? {
  for holds, later in model.ahead(:hold) {
    if later.passed_gauge() is some(index) {
      when = if holds == 0 { "1 beat" } else { "{holds + 1} beats" }
      return "Gauge {letters[index]} will pass its limit in {when}"
    }
  }

  none
}
