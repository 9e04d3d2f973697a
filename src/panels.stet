// Lays out the board that the game, the plan and the safe sequence share.
import extra/term_ui as ui
import extra/tui { Frame, Run }
import ./curves
import ./game { Game }
import ./keys { key_line }
import ./layout { screen_columns }
import ./preview_table
import ./scene

// The scene and the gauges show `pictured`. Each screen brings the other parts itself.
pub fn show(
  rows: Size,
  pictured: Game,
  status: Run,
  keys: Str,
  draw_header: fn(edit Frame),
  draw_table: fn(edit Frame),
) {
  gauges = pictured.shift.bridge.gauges.size
  (scale, gap) = spacing(gauges, rows)
  centered(() => {
    ui.column(gap: gap, () => {
      ui.canvas(height: :fixed(1), draw_header)
      ui.canvas(height: :fixed(scene.height), (edit frame) => scene.draw(edit frame, pictured))
      for index in 0..gauges {
        height = scale * curves.rows_per_scale
        ui.canvas(height: :fixed(height), (edit frame) => curves.draw(edit frame, pictured, index))
      }

      ui.canvas(height: :fixed(table_height(gauges)), draw_table)
      ui.styled_text([Run { text: " " }, status], wraps: false)
    })

    key_line(keys)
  })
}

fn centered(content: fn()) {
  ui.row(() => {
    ui.spacer()
    ui.column(width: :fixed(screen_columns), content)
    ui.spacer()
  })
}

// The plan's table is never taller than the preview's, and gets the same room, so nothing moves as
// the plan opens.
fn table_height(gauges: Size) -> Size { preview_table.height(gauges) }

// Returns the scale of the curves and the gap between the parts of the board: the largest that fit.
fn spacing(gauges: Size, rows: Size) -> (Size, Size) {
  text_rows = 3  // the header, the status and the line of keys
  fixed_rows = text_rows + scene.height + table_height(gauges)
  gaps = gauges + 3  // under each gauge, and under the header, the scene and the table
  choices: [(Size, Size); 4] = [(2, 1), (2, 0), (1, 1), (1, 0)]
  choices.first_where(((scale, gap)) => {
    fixed_rows + gauges * scale * curves.rows_per_scale + gaps * gap <= rows
  }) else panic("every bridge fits the smallest screen")
}
