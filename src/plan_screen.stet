// What the screen shows, and what each key does, while the plan is open.
import extra/term_ui as ui
import ./app { App }
import ./header
import ./keys { is_either_pressed, is_typed }
import ./panels
import ./plan_outcome
import ./plan_table
import ./session { Session }
import ./status

const offered_keys =
  "←→ move, a/h/d write, i ins, x del, c clear, u undo, Enter play, t close, ? help, q quit"

pub fn show(session: Session, cursor: Size, rows: Size) {
  game = session.game()
  plan = session.editor.plan
  panels.show(
    rows,
    pictured: plan_outcome.picture(game, plan, cursor),
    status: status.plan_line(session.level, game, plan),
    keys: offered_keys,
    draw_header: (edit frame) => header.draw_planning(edit frame, session),
    draw_table: (edit frame) => plan_table.draw(edit frame, game, plan, cursor),
  )
}

pub fn handle_keys(edit app: App) {
  if ui.is_pressed(:left) { app.session.edit_plan(:left) }
  if ui.is_pressed(:right) { app.session.edit_plan(:right) }
  if ui.is_pressed(:home) { app.session.edit_plan(:home) }
  if ui.is_pressed(:end) { app.session.edit_plan(:end) }
  if is_typed('a') { app.session.edit_plan(:write(:admit)) }
  if is_either_pressed('h', :char(' ')) { app.session.edit_plan(:write(:hold)) }
  if is_either_pressed('d', :down) { app.session.edit_plan(:write(:detour)) }
  if is_typed('i') { app.session.edit_plan(:insert) }
  if is_typed('x') { app.session.edit_plan(:remove) }
  if is_typed('c') { app.session.edit_plan(:clear) }
  if is_typed('u') { app.session.undo_edit() }
  if ui.is_pressed(:enter) { app.session.play_plan() }
  if is_either_pressed('t', :escape) { app.session.close_plan() }
  if is_typed('?') { app.help = :planning }
}
