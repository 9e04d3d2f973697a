// Plays the game with no terminal, and reads its screen back.
import extra/term_ui as ui
import extra/tui { Frame, Style }
import ./app { App }
import ./board { status_of }
import ./campaign { LevelNumber, level_at }
import ./game { Game, Move }
import ./view

pub const left = "\x1b[D"
pub const right = "\x1b[C"
pub const down = "\x1b[B"
pub const home = "\x1b[H"
pub const end = "\x1b[F"
pub const escape = "\x1b"

pub table key_for(move: Move) -> Str {
  :admit  => "a"
  :hold   => "h"
  :detour => "d"
}

pub fn keys_for(moves: [Move]) -> Text { moves.map(move => Text(key_for(move))).join("") }

pub fn solution_keys(level: LevelNumber) -> Text { keys_for(level_at(level).solution) }

pub const quit_question = "Quit? Scores and plans aren't saved. y quits, n goes back."

// These are the lessons, which have every bridge, and the first round of made-up levels.
pub const last_level = 12
pub type StartingLevel = Int where 1 <= it <= last_level

pub data Player { app: App, terminal: ui.Session }

pub fn Player.new(size: (Int, Int) = (80, 24), level: LevelNumber = 1) -> Player {
  Player { app: App.new(level), terminal: ui.Session.new(size) }
}

// Starts a level, with the help closed, and types these keys.
pub fn after(level: LevelNumber, keys: Str) -> Player {
  var player = Player.new(level: level)
  _ = player.press(keys)
  player
}

pub fn screen_after(keys: Str) -> Text { after(1, keys).screen() }

pub fn Player.game(self) -> read Game { @app.session.game() }

fn Player.frame(edit self) -> Frame {
  @terminal.render((edit provider) => with ui.View = edit provider { view.show(edit @app) })
}

pub fn Player.screen(edit self) -> Text { @frame().text() }

pub fn Player.status(edit self) -> Text { status_of(@grid()) }

pub fn Player.press(edit self, keys: Str) -> Text {
  @terminal.send_keys(keys)
  @screen()
}

pub fn Player.wait(edit self, beats: Size, beat: Duration) -> Text {
  for _ in 0..beats {
    @terminal.advance(beat)
    _ = @screen()
  }

  @screen()
}

pub data Spot { symbol: Char, style: Style }

// The screen's characters, by row and then by column.
pub data Grid { rows: List<List<Spot>> }

pub fn Player.grid(edit self) -> Grid { Grid.of(@frame()) }

pub fn Grid.of(frame: Frame) -> Grid {
  var rows = List<List<Spot>>()
  for runs in frame.runs() {
    var row = List<Spot>()
    for run in runs {
      for symbol in run.text.chars { row.push(Spot { symbol, style: run.style }) }
    }

    row.grow_to(frame.columns, Spot { symbol: ' ', style: Style {} })
    rows.push(row)
  }

  Grid { rows }
}

// Returns the text in these columns of a row, without the spaces around it.
pub fn Grid.text(self, row: Int, column: Int = 0, width: Int = 80) -> Text {
  var text = ""
  for spot in @rows[row][column..column + width] { text.push_char(spot.symbol) }
  Text(text.trim())
}

pub fn Grid.style(self, row: Int, column: Int) -> Style { @rows[row][column].style }

pub fn Grid.find_row(self, text: Str) -> Int? {
  for row in 0..@rows.size {
    if @text(row).contains(text) { return row }
  }

  none
}
