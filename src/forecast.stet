// Draws the preview as a table, with a row for each gauge and move. A column is a beat, and lies
// under the cell that the truck at the gate would have reached by then.
import extra/tui { Frame, Style }
import ./bridge { Gauge }
import ./curves
import ./game { Game, Move }
import ./layout { cell_middle }
import ./preview

// A detour leaves the deck just as a hold does, so it needs no rows of its own.
const shown_moves: [Move; 2] = [:admit, :hold]

pub fn height(gauges: Size) -> Size { 1 + shown_moves.size * gauges }

pub fn draw(edit frame: Frame, game: Game) {
  if not game.allows(:hold) { return }

  crossing = game.shift.bridge
  frame.put(1, 0, "Beats ahead".pad_end(cell_middle(crossing.length - 1)), ruler_style)
  for cell in 0..crossing.length { put_number(edit frame, cell, 0, cell + 1, ruler_style) }

  var row = 1
  for move in shown_moves {
    for index, gauge in crossing.gauges {
      if preview.readings(game, move, gauge) is some(readings) {
        if index == 0 { frame.put(1, row, "If {move}", Style { bold: true }) }
        frame.put(11, row, layout.gauge_letter(index), Style { bold: true })
        for cell, reading in readings {
          put_number(edit frame, cell, row, reading, reading_style(gauge, reading))
        }
      }

      row += 1
    }
  }
}

pub const ruler_style = Style { dim: true, underline: true }

fn put_number(edit frame: Frame, cell: Int, row: Int, number: Int, style: Style) {
  text = "{number}"
  frame.put(cell_middle(cell) + 1 - text.size, row, text, style)
}

// An overload is inverted too, so that it stands out with no colors.
pub fn reading_style(gauge: Gauge, reading: Int) -> Style {
  if reading == 0 { return Style { dim: true } }
  is_over = gauge.is_passed_by(reading)
  Style { color: curves.reading_color(gauge, reading), reverse: is_over, bold: is_over }
}
