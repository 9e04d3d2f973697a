// What the preview's table and the plan's share: a ruler of beats, and rows of a gauge's readings.
// Each table chooses its own columns, and passes where they end, as `ends`.
import extra/tui { Frame, Style }
import ./bridge { Gauge }
import ./curves
import ./layout { gauge_letter }

pub const letter_column = 11

const ruler_style = Style { dim: true, underline: true }
const name_style = Style { bold: true }

// Returns the columns that a number needs, with a space before it.
pub fn width_of(number: Int) -> Size { "{number}".size + 1 }

// Draws the top row, which numbers the columns from `first_beat` on.
pub fn draw_ruler(edit frame: Frame, ends: [Int], first_beat: Int) {
  frame.put(1, 0, "Beats ahead".pad_end(ends[ends.size - 1] - 1), ruler_style)
  for at, end in ends {
    put_before(edit frame, end, 0, "{first_beat + at}", ruler_style)
  }
}

pub fn draw_name(edit frame: Frame, row: Int, name: Str) { frame.put(1, row, name, name_style) }

// Draws the letter of the gauge that has this index, and a reading in each column.
pub fn draw_readings(
  edit frame: Frame,
  ends: [Int],
  row: Int,
  index: Size,
  gauge: Gauge,
  readings: [Int],
) {
  frame.put(letter_column, row, gauge_letter(index), name_style)
  for at, end in ends {
    put_before(edit frame, end, row, "{readings[at]}", reading_style(gauge, readings[at]))
  }
}

pub fn put_before(edit frame: Frame, end: Int, row: Int, text: Str, style: Style) {
  frame.put(end - text.char_count(), row, text, style)
}

// An overload is inverted too, so that it stands out with no colors.
fn reading_style(gauge: Gauge, reading: Int) -> Style {
  if reading == 0 { return Style { dim: true } }
  is_over = gauge.is_passed_by(reading)
  Style { color: curves.reading_color(gauge, reading), reverse: is_over, bold: is_over }
}
