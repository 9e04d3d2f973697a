// Draws the queue, the gate, the bridge and the trucks on it.
import extra/tui { Color, Frame, Run, Style }
import ./bridge { Bridge, Weight, passes_a_limit_alone }
import ./game { Game }
import ./layout { cell_columns, cell_middle, cell_start, deck_start }

pub const height = 5

const queue_row = 0
const body_row = 1
const wheel_row = 2
const deck_row = 3
const water_row = 4

const trucks_at_gate = 3
const gate_column = deck_start - 2

pub fn draw(edit frame: Frame, game: Game) {
  crossing = game.shift.bridge
  draw_river(edit frame, crossing, game.beat)
  draw_deck(edit frame, game)
  draw_queue(edit frame, game)
  draw_gate(edit frame, game.phase() is :open)
  for truck in game.on_deck() {
    draw_truck(edit frame, cell_start(truck.cell(game.beat)), truck.weight, crossing)
  }
}

pub fn truck_color(weight: Weight, crossing: Bridge) -> Color {
  // A truck is purple just if there's a cell where it would pass a limit by itself.
  claim (result is :magenta) == passes_a_limit_alone(crossing, weight)

  if crossing.carries_alone(weight) { :yellow } else { :magenta }
}

pub fn truck_label(weight: Weight, crossing: Bridge) -> Text {
  // A truck has the mark just if it can't cross alone, and it takes the place of the "t".
  claim result == if passes_a_limit_alone(crossing, weight) { "{weight}!" } else { "{weight}t" }

  if crossing.carries_alone(weight) { "{weight}t" } else { "{weight}!" }
}

fn draw_truck(edit frame: Frame, column: Int, weight: Weight, crossing: Bridge) {
  color = truck_color(weight, crossing)
  label = truck_label(weight, crossing)
  frame.put(column, body_row, label, Style { color, reverse: true, bold: true })
  frame.put(column + 2, body_row, "▙", Style { color })
  frame.put(column, wheel_row, "o─o", Style {})
}

fn draw_queue(edit frame: Frame, game: Game) {
  crossing = game.shift.bridge
  var runs: List<Run> = [Run { text: "Next in line  ", style: Style { dim: true } }]
  for place, weight in game.waiting {
    style = Style { color: truck_color(weight, crossing), bold: place == 0 }
    runs.push(Run { text: " {truck_label(weight, crossing)}", style })
    if place < trucks_at_gate {
      draw_truck(edit frame, gate_column - (place + 1) * cell_columns, weight, crossing)
    }
  }

  if not game.waiting.is_empty() { frame.put_row(1, queue_row, runs) }
}

fn draw_gate(edit frame: Frame, is_open: Bool) {
  (lamp, style) = if is_open {
    ("●", Style { color: :green })
  } else {
    ("×", Style { color: :red })
  }

  frame.put(gate_column, body_row, lamp, style)
  frame.put(gate_column, wheel_row, "│", Style {})
}

// The ripples drift with each beat.
fn draw_river(edit frame: Frame, crossing: Bridge, beat: Size) {
  deck_end = cell_start(crossing.length)
  for column in 0..frame.columns {
    if deck_start <= column < deck_end {
      ripple = if (column + beat) % 5 < 2 { "≈" } else { "~" }
      frame.put(column, water_row, ripple, Style { color: :blue })
    } else {
      frame.put(column, deck_row, "▀", Style { dim: true })
      frame.put(column, water_row, "░", Style { color: :green })
    }
  }
}

fn draw_deck(edit frame: Frame, game: Game) {
  crossing = game.shift.bridge
  frame.put(deck_start, deck_row, "▀".repeat(crossing.length * cell_columns), Style {})
  for pier in 0..=crossing.spans.size {
    column = cell_start(crossing.spans[..pier].sum()) - 1
    for row in [deck_row, water_row] { frame.put(column, row, "█", Style {}) }
  }

  for index, gauge in crossing.gauges {
    letter = layout.gauge_letter(index)
    column = cell_middle(gauge.cell) - 1
    if gauge.is_passed_by(game.reading(gauge)) {
      frame.put(column - 1, deck_row, "▚ {letter} ▞", Style { color: :red, bold: true })
    } else {
      frame.put(column, deck_row, " {letter} ", Style { reverse: true, bold: true })
    }
  }
}
