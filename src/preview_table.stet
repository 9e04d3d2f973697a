// Draws the preview as a table, with a row for each gauge and move. A column is a beat, and lies
// under the cell that the truck at the gate would have reached by then, as nearly as its
// numbers allow.
import extra/tui { Frame, Style }
import ./bridge { Gauge }
import ./curves
import ./game { Game, Move }
import ./layout { cell_middle, screen_columns }
import ./preview

// A detour leaves the deck just as a hold does, so it needs no rows of its own.
const shown_moves: [Move; 2] = [:admit, :hold]

const letter_column = 11

pub fn height(gauges: Size) -> Size { 1 + shown_moves.size * gauges }

pub fn draw(edit frame: Frame, game: Game) {
  if not game.allows(:hold) { return }

  ends = column_ends(column_widths(game))
  frame.put(1, 0, "Beats ahead".pad_end(ends[ends.size - 1] - 1), ruler_style)
  for cell, end in ends { put_number(edit frame, end, 0, cell + 1, ruler_style) }

  var row = 1
  for move in shown_moves {
    for index, gauge in game.shift.bridge.gauges {
      if preview.readings(game, move, gauge) is some(readings) {
        if index == 0 { frame.put(1, row, "If {move}", Style { bold: true }) }
        frame.put(letter_column, row, layout.gauge_letter(index), Style { bold: true })
        for cell, end in ends {
          put_number(edit frame, end, row, readings[cell], reading_style(gauge, readings[cell]))
        }
      }

      row += 1
    }
  }
}

// Returns what each beat needs for its longest number, and a space before that.
fn column_widths(game: Game) -> List<Size> {
  var widths = List.filled_by(game.shift.bridge.length, cell => width_of(cell + 1))
  for move in shown_moves {
    for gauge in game.shift.bridge.gauges {
      readings = preview.readings(game, move, gauge) else continue
      for cell, reading in readings { widths[cell] = max(widths[cell], width_of(reading)) }
    }
  }

  widths
}

fn width_of(number: Int) -> Size { "{number}".size + 1 }

// Returns where each column ends, for as many as there's room for. One leaves its place under its
// cell only to make room for a reading such as -100.
fn column_ends(widths: [Size]) -> List<Int> {
  var end = letter_column + 1, shown = widths.size
  while end + widths[..shown].sum() > screen_columns { shown -= 1 }

  var ends = List<Int>()
  for cell in 0..shown {
    latest = screen_columns - widths[cell + 1..shown].sum()
    end = min(max(cell_middle(cell) + 1, end + widths[cell]), latest)
    ends.push(end)
  }

  ends
}

pub const ruler_style = Style { dim: true, underline: true }

fn put_number(edit frame: Frame, end: Int, row: Int, number: Int, style: Style) {
  text = "{number}"
  frame.put(end - text.size, row, text, style)
}

// An overload is inverted too, so that it stands out with no colors.
pub fn reading_style(gauge: Gauge, reading: Int) -> Style {
  if reading == 0 { return Style { dim: true } }
  is_over = gauge.is_passed_by(reading)
  Style { color: curves.reading_color(gauge, reading), reverse: is_over, bold: is_over }
}
