// The page that says how to play.
import extra/term_ui as ui
import extra/tui { Style }
import ./game { detour_fee }

pub fn show() {
  ui.text(
    "Wave trucks on before the gate closes. Each tonne scores a point once it's across, even if the gate has closed by then."
  )
  ui.column(() => {
    key("a  Right", "admit the truck at the gate")
    key("h  Space", "hold it for a beat")
    key("d  Down", "send it on a detour, which costs {detour_fee} points")
    key("u  Left", "undo. Or r to retry, n and p to change the level")
    key("s", "watch a safe sequence that solves the level")
  })

  ui.text(
    "Every decision moves each truck one cell. A gauge adds up the boxes on its curve: each is a truck's weight times the curve's number there. A hill strains it and a dip relieves it. Past its limit, your shift ends."
  )
  ui.text(
    "A truck marked !, as in 6!, is too heavy to cross this bridge alone. While it's on a hill, keep a companion in the dip."
  )
  ui.text(
    "The table shows what each gauge will read, beat by beat, if you admit or hold now and nothing else enters."
  )
  ui.label("Press Enter to play  (q quits)", style: Style { bold: true }, align: :center)
}

fn key(keys: Str, action: Str) {
  ui.row(() => {
    ui.label(keys, style: Style { color: :cyan, bold: true }, width: :fixed(11))
    ui.label(action)
  })
}
