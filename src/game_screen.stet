// What the screen shows, and what each key does, as the player plays a shift.
import extra/term_ui as ui
import ./app { App }
import ./demo { Demo }
import ./game { Phase }
import ./header
import ./keys { is_either_pressed, is_typed }
import ./panels
import ./preview_table
import ./session { Session }
import ./status

// Once there's nothing left to decide, the trucks roll on by themselves at this pace.
pub const rolling_beat = 160ms

fn offered_keys(phase: Phase) -> Str {
  match phase {
    :open =>
      "a admit, h hold, d detour, t plan, u undo, r retry, s solve, n/p level, ? help, q quit"
    :clearing => "Enter skip, u undo, r retry, s solve, n/p level, ? help, q quit"
    :finished | :overloaded => "n next level, u undo, r retry, s solve, p previous, ? help, q quit"
  }
}

pub fn show(session: Session, rows: Size) {
  game = session.game()
  panels.show(
    rows,
    pictured: game,
    status: status.line(session.level, game),
    keys: offered_keys(game.phase()),
    draw_header: (edit frame) => header.draw(edit frame, session, game),
    draw_table: (edit frame) => preview_table.draw(edit frame, game),
  )
}

pub fn handle_keys(edit app: App) {
  if is_either_pressed('a', :right) { app.session.play(:admit) }
  if is_either_pressed('h', :char(' ')) { app.session.play(:hold) }
  if is_either_pressed('d', :down) { app.session.play(:detour) }
  if is_either_pressed('u', :left) { app.session.undo() }
  if ui.is_pressed(:enter) { app.session.skip_wait() }
  if is_typed('t') { app.session.open_plan() }
  if is_typed('r') { app.session.restart() }
  if is_typed('s') { app.demo = Demo.new(app.session.level) }
  if is_typed('?') { app.help = :playing }
  if is_typed('n') { app.session.change_level(1) }
  if is_typed('p') { app.session.change_level(-1) }
  if app.session.game().phase() is :clearing and ui.every("roll", rolling_beat) {
    app.session.play(:hold)
  }
}
