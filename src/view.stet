// Chooses the screen, and shows the two dialogs: the help, and the question before quitting.
import extra/term_ui as ui
import ./app { App }
import ./demo_screen
import ./game_screen
import ./help { HelpPage }
import ./keys { is_either_pressed, is_typed }
import ./layout { screen_columns, screen_rows }
import ./plan_screen

const title = "Wave Them onto the Bridge"

// This runs again after every key or timer, so the state changes only inside a handler.
pub fn show(edit app: App) {
  ui.with_size((columns, rows) => {
    if columns < screen_columns or rows < screen_rows {
      ui.text("Make the terminal at least {screen_columns} by {screen_rows}, or press q to quit.")
      if is_typed('q') { ui.quit() }
    } else if app.is_asking_to_quit {
      quit_dialog(edit app)
    } else if app.help is some(page) {
      help_dialog(edit app, page)
    } else {
      board(edit app, rows)
    }
  })
}

fn board(edit app: App, rows: Size) {
  if app.demo is some(watched) {
    demo_screen.show(app.session, watched, rows)
    demo_screen.handle_keys(edit app)
  } else if app.session.editor.cursor is some(cursor) {
    plan_screen.show(app.session, cursor, rows)
    plan_screen.handle_keys(edit app)
  } else {
    game_screen.show(app.session, rows)
    game_screen.handle_keys(edit app)
  }

  handle_quit(edit app)
}

fn help_dialog(edit app: App, page: HelpPage) {
  ui.dialog("help", title, width: :fixed(76), gap: 1, () => {
    help.show(page)
    if ui.is_pressed(:left) { app.help = :playing }
    if ui.is_pressed(:right) { app.help = :planning }
    if is_either_pressed(' ', :enter) or is_either_pressed('?', :escape) { app.help = none }

    // A dialog takes every key.
    handle_quit(edit app)
  })
}

fn handle_quit(edit app: App) {
  if is_typed('q') {
    if app.session.has_begun { app.is_asking_to_quit = true } else { ui.quit() }
  }
}

fn quit_dialog(edit app: App) {
  ui.dialog("quit", title, width: :fixed(76), () => {
    ui.label("Quit? Scores and plans aren't saved. y quits, n goes back.", align: :center)
    if is_typed('y') { ui.quit() }
    if is_either_pressed('n', :escape) { app.is_asking_to_quit = false }
  })
}
