// Draws the preview as a table, with a row for each gauge and move. A column is a beat, and lies
// under the cell that the truck at the gate would have reached by then, as nearly as its
// numbers allow.
import extra/tui { Frame }
import ./beat_table { letter_column, width_of }
import ./game { Game, Move }
import ./layout { cell_middle, screen_columns }
import ./preview

// A detour leaves the deck just as a hold does, so it needs no rows of its own.
const shown_moves: [Move; 2] = [:admit, :hold]

pub fn height(gauges: Size) -> Size { 1 + shown_moves.size * gauges }

pub fn draw(edit frame: Frame, game: Game) {
  if not game.allows(:hold) { return }

  ends = column_ends(column_widths(game))
  beat_table.draw_ruler(edit frame, ends, first_beat: 1)

  var row = 1
  for move in shown_moves {
    for index, gauge in game.shift.bridge.gauges {
      if preview.readings(game, move, gauge) is some(readings) {
        if index == 0 { beat_table.draw_name(edit frame, row, "If {move}") }
        beat_table.draw_readings(edit frame, ends, row, index, gauge, readings)
      }

      row += 1
    }
  }
}

// Returns what each beat needs for its longest number, and a space before that.
fn column_widths(game: Game) -> List<Size> {
  var widths = List.filled_by(game.shift.bridge.length, cell => width_of(cell + 1))
  for move in shown_moves {
    for gauge in game.shift.bridge.gauges {
      readings = preview.readings(game, move, gauge) else continue
      for cell, reading in readings { widths[cell] = max(widths[cell], width_of(reading)) }
    }
  }

  widths
}

// Returns where each column ends, for as many as there's room for. One leaves its place under its
// cell only to make room for a reading such as -100.
fn column_ends(widths: [Size]) -> List<Int> {
  var end = letter_column + 1, shown = widths.size
  while end + widths[..shown].sum() > screen_columns { shown -= 1 }

  var ends = List<Int>()
  for cell in 0..shown {
    latest = screen_columns - widths[cell + 1..shown].sum()
    end = min(max(cell_middle(cell) + 1, end + widths[cell]), latest)
    ends.push(end)
  }

  ends
}
