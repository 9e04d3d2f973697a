// What the screen shows, and what each key does, as the player watches the safe sequence.
import extra/term_ui as ui
import ./app { App }
import ./demo { Demo }
import ./game_screen { rolling_beat }
import ./header
import ./keys { is_either_pressed, is_typed }
import ./panels
import ./preview_table
import ./session { Session }
import ./status

pub const demo_beat = 600ms

const offered_keys = "Space pause or resume, s back to your game, q quit"

pub fn show(session: Session, watched: Demo, rows: Size) {
  panels.show(
    rows,
    pictured: watched.game,
    status: status.demo_line(watched),
    keys: offered_keys,
    draw_header: (edit frame) => header.draw(edit frame, session, watched.game),
    draw_table: (edit frame) => preview_table.draw(edit frame, watched.game),
  )
}

pub fn handle_keys(edit app: App) {
  if edit app.demo is some(watched) {
    if is_typed(' ') { watched.is_paused = not watched.is_paused }
    pace = if watched.game.phase() is :open { demo_beat } else { rolling_beat }
    is_running = not watched.is_paused and not watched.game.is_over()
    if is_running and ui.every("demo", pace) { watched.step() }
  }

  if is_either_pressed('s', :escape) { app.demo = none }
}
