// What the screen shows, and what each key does.
import extra/term_ui as ui
import extra/tui { Frame, Key, Run, Style }
import ./app { App }
import ./curves
import ./demo { Demo }
import ./forecast
import ./game { Game }
import ./help
import ./layout { screen_columns, screen_rows }
import ./scene
import ./status

// Once there's nothing left to decide, the trucks roll on by themselves at this pace.
const rolling_beat = 160ms
const demo_beat = 600ms

const playing_keys =
  "a admit, h hold, d detour, u undo, r retry, s solve, n/p level, ? help, q quit"

const ended_keys = "n next level, u undo, r retry, s solve, p previous, ? help, q quit"
const demo_keys = "Space pause or resume, s back to your game, q quit"

// This runs again after every key or timer, so the state changes only inside a handler.
pub fn show(edit app: App) {
  ui.with_size((columns, rows) => {
    if columns < screen_columns or rows < screen_rows {
      ui.text("Make the terminal at least {screen_columns} by {screen_rows}, or press q to quit.")
    } else if app.shows_help {
      help_dialog(edit app)
    } else {
      ui.row(() => {
        ui.spacer()
        ui.column(width: :fixed(screen_columns), () => board(app, rows))
        ui.spacer()
      })

      if app.demo is none { handle_play(edit app) } else { handle_demo(edit app) }
    }
  })

  if is_typed('q') { ui.quit() }
}

// A letter's capital counts too, since Caps Lock may be on.
fn is_typed(symbol: Char) -> Bool {
  ui.is_pressed(:char(symbol)) or ui.is_pressed(:char(symbol.upper_ascii()))
}

fn is_either_pressed(letter: Char, other: Key) -> Bool { is_typed(letter) or ui.is_pressed(other) }

fn help_dialog(edit app: App) {
  ui.dialog("help", "Wave Them onto the Bridge", width: :fixed(76), gap: 1, () => {
    help.show()
    if is_either_pressed(' ', :enter) or is_either_pressed('?', :escape) { app.shows_help = false }

    // A dialog takes every key.
    if is_typed('q') { ui.quit() }
  })
}

fn handle_play(edit app: App) {
  if is_either_pressed('a', :right) { app.play(:admit) }
  if is_either_pressed('h', :char(' ')) { app.play(:hold) }
  if is_either_pressed('d', :down) { app.play(:detour) }
  if is_either_pressed('u', :left) { app.undo() }
  if is_typed('r') { app.restart() }
  if is_typed('s') { app.demo = Demo.new(app.level) }
  if is_typed('?') { app.shows_help = true }
  if is_typed('n') { app.change_level(1) }
  if is_typed('p') { app.change_level(-1) }
  if app.game.phase() is :clearing and ui.every("roll", rolling_beat) { app.play(:hold) }
}

fn handle_demo(edit app: App) {
  if edit app.demo is some(watched) {
    if is_typed(' ') { watched.is_paused = not watched.is_paused }
    pace = if watched.game.phase() is :open { demo_beat } else { rolling_beat }
    is_running = not watched.is_paused and not watched.game.is_over()
    if is_running and ui.every("demo", pace) { watched.step() }
  }

  if is_either_pressed('s', :escape) { app.demo = none }
}

// Returns the scale of the curves and the gap between the parts of the board: the largest that fit.
fn spacing(gauges: Size, rows: Size) -> (Size, Size) {
  fixed_rows = 3 + scene.height + forecast.height(gauges)
  choices: [(Size, Size); 4] = [(2, 1), (2, 0), (1, 1), (1, 0)]
  choices.first_where(((scale, gap)) => {
    fixed_rows + gauges * scale * curves.rows_per_scale + (gauges + 3) * gap <= rows
  }) else panic("every bridge fits the smallest screen")
}

fn board(app: App, rows: Size) {
  if app.demo is some(watched) {
    game_panels(app, watched.game, status.demo_line(watched), rows)
    key_line(demo_keys)
  } else {
    game_panels(app, app.game, status.line(app.level, app.game), rows)
    key_line(if app.game.is_over() { ended_keys } else { playing_keys })
  }
}

fn game_panels(app: App, game: Game, message: Run, rows: Size) {
  gauges = game.shift.bridge.gauges.size
  (scale, gap) = spacing(gauges, rows)
  ui.column(gap: gap, () => {
    ui.canvas(height: :fixed(1), (edit frame) => draw_header(edit frame, app, game))
    ui.canvas(height: :fixed(scene.height), (edit frame) => scene.draw(edit frame, game))
    for index in 0..gauges {
      height = scale * curves.rows_per_scale
      ui.canvas(height: :fixed(height), (edit frame) => curves.draw(edit frame, game, index))
    }

    ui.canvas(
      height: :fixed(forecast.height(gauges)),
      (edit frame) => forecast.draw(edit frame, game),
    )
    ui.styled_text([Run { text: " " }, message], wraps: false)
  })
}

fn draw_header(edit frame: Frame, app: App, game: Game) {
  style = Style { reverse: true, bold: true }
  gate = if game.phase() is :open {
    "Gate closes in {game.shift.beats - game.beat}"
  } else {
    "Gate closed"
  }

  best = if app.best_score() is some(score) { "Best {score}   " } else { "" }
  figures = "  {best}Score {game.score()} of {app.level.target}   {gate.pad_end(17)} "
  frame.put(0, 0, " Level {app.number}: {app.level.title}".pad_end(frame.columns), style)
  frame.put(frame.columns - figures.size, 0, figures, style)
}

// `keys` has entries such as "a admit", with commas between them.
fn key_line(keys: Str) {
  var runs = List<Run>()
  for entry in keys.split(',') {
    (key, some(label)) = entry.trim().cut(' ') else panic("each key has a label")
    runs.push(Run { text: " {key}", style: Style { color: :cyan, bold: true } })
    runs.push(Run { text: " {label} ", style: Style { dim: true } })
  }

  ui.styled_text(runs, wraps: false)
}
