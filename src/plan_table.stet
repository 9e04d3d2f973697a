// Draws the plan as a table in the preview's place. A column is a beat, with its move and then each
// gauge's reading after it.
import extra/tui { Frame, Run, Style }
import ./bridge { Bridge }
import ./preview_table { reading_style, ruler_style }
import ./game { Game }
import ./layout { cell_columns, deck_start }
import ./plan_outcome { Mark }
import ./plan { Plan }
import ./scene { truck_color, truck_label }

// Columns of the usual width line up with the preview's.
const first_column = deck_start - 2

// The table scrolls to show this many beats after the cursor.
const look_ahead = 10

pub fn draw(edit frame: Frame, game: Game, plan: Plan, cursor: Size) {
  crossing = game.shift.bridge
  marks = plan_outcome.marks(game, plan)
  readings = crossing.gauges.map(gauge => plan_outcome.readings(game, plan, gauge))
  width = column_width(readings)
  shown = min((frame.columns - first_column) / width, marks.size)
  first = max(min(cursor + 1 + look_ahead, marks.size) - shown, 0)

  frame.put(1, 0, "Beats ahead".pad_end(first_column - 1 + shown * width), ruler_style)
  frame.put(1, 1, "Plan", Style { bold: true })
  for index in 0..crossing.gauges.size {
    frame.put(11, 2 + index, layout.gauge_letter(index), Style { bold: true })
  }

  for ahead in first..first + shown {
    end = first_column + (ahead - first + 1) * width
    number = Run { text: "{ahead + 1}", style: ruler_style }
    for row, run in [number, label(marks[ahead], crossing)] {
      put_before(edit frame, end, row, if ahead == cursor { under_cursor(run) } else { run })
    }

    for index, gauge in crossing.gauges {
      reading = readings[index][ahead]
      run = Run { text: "{reading}", style: reading_style(gauge, reading) }
      put_before(edit frame, end, 2 + index, run)
    }
  }
}

// A reading such as -100 widens every column, so that there's always a space before a number.
fn column_width(readings: [List<Int>]) -> Size {
  var width: Size = cell_columns
  for row in readings {
    for reading in row { width = max(width, "{reading}".size + 1) }
  }

  width
}

fn label(mark: Mark, crossing: Bridge) -> Run {
  match mark {
    :admit(weight) | :detour(weight) => Run {
      text: (if mark is :detour(_) { "d" } else { "" }) + truck_label(weight, crossing),
      style: Style { color: truck_color(weight, crossing), bold: true },
    }
    :hold => Run { text: "." }
    :no_truck => Run { text: "?" }
    :closed => Run { text: "×", style: Style { color: :red } }
  }
}

// The cursor is inverted, so that it can be seen with no colors.
fn under_cursor(run: Run) -> Run {
  style = Style { color: run.style.color, reverse: true, bold: true }
  Run { text: run.text.pad_start(cell_columns - 1), style }
}

fn put_before(edit frame: Frame, end: Int, row: Int, run: Run) {
  frame.put(end - run.text.char_count(), row, run.text, run.style)
}
