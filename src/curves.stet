// Draws each gauge: a meter, and its influence line under the cells of the deck.
import extra/tui { Color, Frame, Style }
import ./bridge { Gauge }
import ./game { Game }
import ./layout { cell_columns, cell_middle, cell_start, deck_start }
import ./scene

// A curve has two rows above its axis and one below, times its scale.
pub const rows_per_scale = 3

const meter_columns = 12
const eighths: [Str; 9] = [" ", "▁", "▂", "▃", "▄", "▅", "▆", "▇", "█"]

pub fn draw(edit frame: Frame, game: Game, index: Size) {
  gauge = game.shift.bridge.gauges[index]
  scale = frame.rows / rows_per_scale
  draw_curve(edit frame, gauge, scale)
  draw_terms(edit frame, game, gauge, scale)

  top = 2 * scale - 2
  frame.put(1, top, " {layout.gauge_letter(index)} ", Style { reverse: true, bold: true })
  frame.put(5, top, gauge.name, Style {})
  draw_meter(edit frame, top + 1, gauge, game.reading(gauge))
}

pub fn reading_color(gauge: Gauge, reading: Int) -> Color {
  if gauge.is_passed_by(reading) { return :red }
  if 4 * reading > 3 * gauge.limit { return :yellow }
  if reading < 0 { :cyan } else { :green }
}

// The bar is empty under relief, and full from the limit on.
fn draw_meter(edit frame: Frame, row: Int, gauge: Gauge, reading: Int) {
  color = reading_color(gauge, reading)
  figure = "{reading}".pad_start(3)
  frame.put(1, row, figure, Style { color, bold: true })
  frame.put(2 + figure.size, row, "limit {gauge.limit}", Style { dim: true })
  for column in 0..meter_columns {
    if reading * meter_columns >= (column + 1) * gauge.limit {
      frame.put(1 + column, row + 1, "━", Style { color })
    } else {
      frame.put(1 + column, row + 1, "─", Style { dim: true })
    }
  }
}

// Returns the curve's height at a column, in quarters of a unit of influence. It's exact at the
// middle of each cell, and runs straight from one middle to the next.
fn quarters_at(gauge: Gauge, column: Int) -> Int {
  offset = column - cell_middle(0)
  (cell, past) = (offset.floor_div(cell_columns), offset.floor_mod(cell_columns))
  gauge.influence(cell) * (cell_columns - past) + gauge.influence(cell + 1) * past
}

fn draw_curve(edit frame: Frame, gauge: Gauge, scale: Size) {
  axis = 2 * scale
  for column in deck_start..cell_start(gauge.line.size) {
    quarters = quarters_at(gauge, column)
    height = quarters.abs() * scale / 2  // in eighths of a row
    for step in 0..height.ceil_div(8) {
      filled = min(height - 8 * step, 8)
      if quarters > 0 {
        frame.put(column, axis - 1 - step, eighths[filled], Style { color: :red })
      } else {
        // There are no blocks that hang from the top of a row, so this inverts the opposite one.
        frame.put(column, axis + step, eighths[8 - filled], Style { color: :cyan, reverse: true })
      }
    }
  }
}

// Writes each cell's influence on the empty side of the axis. Under a truck, it writes the product
// that the truck adds to the reading.
fn draw_terms(edit frame: Frame, game: Game, gauge: Gauge, scale: Size) {
  trucks = game.on_deck()
  for cell, influence in gauge.line {
    row = if influence > 0 { 2 * scale } else { 2 * scale - 1 }
    if trucks.first_where(truck => truck.cell(game.beat) == cell) is some(standing) {
      color = scene.truck_color(standing.weight, game.shift.bridge)
      product = "{standing.weight * influence}".pad_start(2).pad_end(3)
      frame.put(cell_start(cell), row, product, Style { color, reverse: true, bold: true })
    } else {
      frame.put(cell_start(cell), row, "{influence}".pad_start(2), Style { dim: true })
    }
  }
}
