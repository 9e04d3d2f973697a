// Draws the plan as a table in the preview's place. A column is a beat, with its move and then each
// gauge's reading after it.
import extra/tui { Frame, Run, Style }
import ./beat_table { put_before, width_of }
import ./bridge { Bridge }
import ./game { Game }
import ./layout { cell_columns, deck_start }
import ./plan { Plan }
import ./plan_outcome { Mark }
import ./scene { truck_color, truck_label }

// Columns of the usual width line up with the preview's.
const first_column = deck_start - 2

// The table scrolls to show this many beats after the cursor.
const look_ahead = 10

pub fn draw(edit frame: Frame, game: Game, plan: Plan, cursor: Size) {
  crossing = game.shift.bridge
  marks = plan_outcome.marks(game, plan)
  readings = crossing.gauges.map(gauge => plan_outcome.readings(game, plan, gauge))
  width = column_width(readings)
  shown = min((frame.columns - first_column) / width, marks.size)
  first = max(min(cursor + 1 + look_ahead, marks.size) - shown, 0)
  ends = List.filled_by(shown, at => first_column + (at + 1) * width)

  beat_table.draw_ruler(edit frame, ends, first_beat: first + 1)
  beat_table.draw_name(edit frame, 1, "Plan")
  for at, end in ends {
    move = label(marks[first + at], crossing)
    put_before(edit frame, end, 1, move.text, move.style)
    if first + at == cursor {
      draw_cursor(edit frame, end, 0, Run { text: "{cursor + 1}" })
      draw_cursor(edit frame, end, 1, move)
    }
  }

  for index, gauge in crossing.gauges {
    beat_table.draw_readings(edit frame, ends, 2 + index, index, gauge, readings[index][first..])
  }
}

// A reading such as -100 widens every column, so that there's always a space before a number.
fn column_width(readings: [List<Int>]) -> Size {
  var width: Size = cell_columns
  for row in readings {
    for reading in row { width = max(width, width_of(reading)) }
  }

  width
}

fn label(mark: Mark, crossing: Bridge) -> Run {
  match mark {
    :admit(weight) | :detour(weight) => Run {
      text: (if mark is :detour(_) { "d" } else { "" }) + truck_label(weight, crossing),
      style: Style { color: truck_color(weight, crossing), bold: true },
    }
    :hold => Run { text: "." }
    :no_truck => Run { text: "?" }
    :closed => Run { text: "×", style: Style { color: :red } }
  }
}

// The cursor is inverted, so that it can be seen with no colors.
fn draw_cursor(edit frame: Frame, end: Int, row: Int, run: Run) {
  style = Style { color: run.style.color, reverse: true, bold: true }
  put_before(edit frame, end, row, run.text.pad_start(cell_columns - 1), style)
}
