// What the screen shows, and what each key does.
import extra/term_ui as ui
import extra/tui { Frame, Key, Run, Style }
import ./app { App }
import ./curves
import ./demo { Demo }
import ./preview_table
import ./game { Game }
import ./help { HelpPage }
import ./layout { screen_columns, screen_rows }
import ./plan_outcome
import ./plan_table
import ./scene
import ./status

const title = "Wave Them onto the Bridge"

// Once there's nothing left to decide, the trucks roll on by themselves at this pace.
const rolling_beat = 160ms
const demo_beat = 600ms

const playing_keys =
  "a admit, h hold, d detour, t plan, u undo, r retry, s solve, n/p level, ? help, q quit"

const rolling_keys = "Enter skip, u undo, r retry, s solve, n/p level, ? help, q quit"

const ended_keys = "n next level, u undo, r retry, s solve, p previous, ? help, q quit"

const plan_keys =
  "←→ move, a/h/d write, i ins, x del, c clear, u undo, Enter play, t close, ? help, q quit"

const demo_keys = "Space pause or resume, s back to your game, q quit"

// This runs again after every key or timer, so the state changes only inside a handler.
pub fn show(edit app: App) {
  ui.with_size((columns, rows) => {
    if columns < screen_columns or rows < screen_rows {
      ui.text("Make the terminal at least {screen_columns} by {screen_rows}, or press q to quit.")
      if is_typed('q') { ui.quit() }
    } else if app.is_asking_to_quit {
      quit_dialog(edit app)
    } else if app.help is some(page) {
      help_dialog(edit app, page)
    } else {
      ui.row(() => {
        ui.spacer()
        ui.column(width: :fixed(screen_columns), () => board(app, rows))
        ui.spacer()
      })

      if app.demo is not none {
        handle_demo(edit app)
      } else if app.session.editor.cursor is not none {
        handle_plan(edit app)
      } else {
        handle_play(edit app)
      }

      handle_quit(edit app)
    }
  })
}

// A letter's capital counts too, since Caps Lock may be on.
fn is_typed(symbol: Char) -> Bool {
  ui.is_pressed(:char(symbol)) or ui.is_pressed(:char(symbol.upper_ascii()))
}

fn is_either_pressed(letter: Char, other: Key) -> Bool { is_typed(letter) or ui.is_pressed(other) }

fn help_dialog(edit app: App, page: HelpPage) {
  ui.dialog("help", title, width: :fixed(76), gap: 1, () => {
    help.show(page)
    if ui.is_pressed(:left) { app.help = :playing }
    if ui.is_pressed(:right) { app.help = :planning }
    if is_either_pressed(' ', :enter) or is_either_pressed('?', :escape) { app.help = none }

    // A dialog takes every key.
    handle_quit(edit app)
  })
}

fn handle_quit(edit app: App) {
  if is_typed('q') {
    if app.session.has_begun { app.is_asking_to_quit = true } else { ui.quit() }
  }
}

fn quit_dialog(edit app: App) {
  ui.dialog("quit", title, width: :fixed(76), () => {
    ui.label("Quit? Scores and plans aren't saved. y quits, n goes back.", align: :center)
    if is_typed('y') { ui.quit() }
    if is_either_pressed('n', :escape) { app.is_asking_to_quit = false }
  })
}

fn handle_play(edit app: App) {
  if is_either_pressed('a', :right) { app.session.play(:admit) }
  if is_either_pressed('h', :char(' ')) { app.session.play(:hold) }
  if is_either_pressed('d', :down) { app.session.play(:detour) }
  if is_either_pressed('u', :left) { app.session.undo() }
  if ui.is_pressed(:enter) { app.session.skip_wait() }
  if is_typed('t') { app.session.open_plan() }
  if is_typed('r') { app.session.restart() }
  if is_typed('s') { app.demo = Demo.new(app.session.level) }
  if is_typed('?') { app.help = :playing }
  if is_typed('n') { app.session.change_level(1) }
  if is_typed('p') { app.session.change_level(-1) }
  if app.session.game().phase() is :clearing and ui.every("roll", rolling_beat) {
    app.session.play(:hold)
  }
}

fn handle_plan(edit app: App) {
  if ui.is_pressed(:left) { app.session.edit_plan(:left) }
  if ui.is_pressed(:right) { app.session.edit_plan(:right) }
  if ui.is_pressed(:home) { app.session.edit_plan(:home) }
  if ui.is_pressed(:end) { app.session.edit_plan(:end) }
  if is_typed('a') { app.session.edit_plan(:write(:admit)) }
  if is_either_pressed('h', :char(' ')) { app.session.edit_plan(:write(:hold)) }
  if is_either_pressed('d', :down) { app.session.edit_plan(:write(:detour)) }
  if is_typed('i') { app.session.edit_plan(:insert) }
  if is_typed('x') { app.session.edit_plan(:remove) }
  if is_typed('c') { app.session.edit_plan(:clear) }
  if is_typed('u') { app.session.undo_edit() }
  if ui.is_pressed(:enter) { app.session.play_plan() }
  if is_either_pressed('t', :escape) { app.session.close_plan() }
  if is_typed('?') { app.help = :planning }
}

fn handle_demo(edit app: App) {
  if edit app.demo is some(watched) {
    if is_typed(' ') { watched.is_paused = not watched.is_paused }
    pace = if watched.game.phase() is :open { demo_beat } else { rolling_beat }
    is_running = not watched.is_paused and not watched.game.is_over()
    if is_running and ui.every("demo", pace) { watched.step() }
  }

  if is_either_pressed('s', :escape) { app.demo = none }
}

// Returns the scale of the curves and the gap between the parts of the board: the largest that fit.
fn spacing(gauges: Size, rows: Size) -> (Size, Size) {
  fixed_rows = 3 + scene.height + preview_table.height(gauges)
  choices: [(Size, Size); 4] = [(2, 1), (2, 0), (1, 1), (1, 0)]
  choices.first_where(((scale, gap)) => {
    fixed_rows + gauges * scale * curves.rows_per_scale + (gauges + 3) * gap <= rows
  }) else panic("every bridge fits the smallest screen")
}

fn board(app: App, rows: Size) {
  if app.demo is some(watched) {
    game_panels(app, watched.game, status.demo_line(watched), rows)
    key_line(demo_keys)
  } else if app.session.editor.cursor is some(cursor) {
    pictured = plan_outcome.picture(app.session.game(), app.session.editor.plan, cursor)
    game_panels(
      app,
      pictured,
      status.plan_line(app.session.level, app.session.game(), app.session.editor.plan),
      rows,
    )
    key_line(plan_keys)
  } else {
    game_panels(app, app.session.game(), status.line(app.session.level, app.session.game()), rows)
    key_line(match app.session.game().phase() {
      :open => playing_keys
      :clearing => rolling_keys
      :finished | :overloaded => ended_keys
    })
  }
}

// While the plan is open, `game` is only a picture, so the header and the table go by the real one.
fn game_panels(app: App, game: Game, message: Run, rows: Size) {
  gauges = game.shift.bridge.gauges.size
  (scale, gap) = spacing(gauges, rows)
  ui.column(gap: gap, () => {
    ui.canvas(height: :fixed(1), (edit frame) => {
      draw_header(
        edit frame,
        app,
        if app.session.editor.cursor is none { game } else { app.session.game() },
      )
    })

    ui.canvas(height: :fixed(scene.height), (edit frame) => scene.draw(edit frame, game))
    for index in 0..gauges {
      height = scale * curves.rows_per_scale
      ui.canvas(height: :fixed(height), (edit frame) => curves.draw(edit frame, game, index))
    }

    ui.canvas(
      height: :fixed(preview_table.height(gauges)),
      (edit frame) => match app.session.editor.cursor {
        some(cursor) =>
          plan_table.draw(edit frame, app.session.game(), app.session.editor.plan, cursor)
        none => preview_table.draw(edit frame, game)
      },
    )

    ui.styled_text([Run { text: " " }, message], wraps: false)
  })
}

fn draw_header(edit frame: Frame, app: App, game: Game) {
  style = Style { reverse: true, bold: true }
  gate = if game.phase() is :open {
    "Gate closes in {game.shift.beats - game.beat}"
  } else {
    "Gate closed"
  }

  best = if app.session.best_score() is some(score) { "Best {score}   " } else { "" }
  mode = if app.session.editor.cursor is none { "" } else { "Planning   " }
  figures = "  {mode}{best}Score {game.score()} of {app.session.level.target}   {gate.pad_end(17)} "
  var name = " Level {app.session.number}: {app.session.level.title}"
  if app.session.editor.cursor is not none {
    room = frame.columns - figures.size
    name = [name, " Level {app.session.number}"].first_where(text => text.size <= room) else ""
  }

  frame.put(0, 0, name.pad_end(frame.columns), style)
  frame.put(frame.columns - figures.size, 0, figures, style)
}

// `keys` has entries such as "a admit", with commas between them. They're drawn two spaces apart,
// or one if there's no room for that.
fn key_line(keys: Str) {
  padding = if keys.char_count() + 2 <= screen_columns { " " } else { "" }
  var runs = List<Run>()
  for entry in keys.split(',') {
    (key, some(label)) = entry.trim().cut(' ') else panic("each key has a label")
    runs.push(Run { text: " {key}", style: Style { color: :cyan, bold: true } })
    runs.push(Run { text: " {label}{padding}", style: Style { dim: true } })
  }

  ui.styled_text(runs, wraps: false)
}
