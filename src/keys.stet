// Takes keys, and draws the line that names them.
import extra/term_ui as ui
import extra/tui { Key, Run, Style }
import ./layout { screen_columns }

// A letter's capital counts too, since Caps Lock may be on.
pub fn is_typed(symbol: Char) -> Bool {
  ui.is_pressed(:char(symbol)) or ui.is_pressed(:char(symbol.upper_ascii()))
}

pub fn is_either_pressed(letter: Char, other: Key) -> Bool {
  is_typed(letter) or ui.is_pressed(other)
}

// `keys` has entries such as "a admit", with commas between them. They're drawn two spaces apart,
// or one if there's no room for that.
pub fn key_line(keys: Str) {
  padding = if keys.char_count() + 2 <= screen_columns { " " } else { "" }
  var runs = List<Run>()
  for entry in keys.split(',') {
    (key, some(label)) = entry.trim().cut(' ') else panic("each key has a label")
    runs.push(Run { text: " {key}", style: Style { color: :cyan, bold: true } })
    runs.push(Run { text: " {label}{padding}", style: Style { dim: true } })
  }

  ui.styled_text(runs, wraps: false)
}
