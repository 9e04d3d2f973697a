// The pages that say how to play and how to plan.
import extra/term_ui as ui
import extra/tui { Style }
import ./game { detour_fee }

pub type HelpPage = playing | planning

pub fn show(page: HelpPage) {
  match page {
    :playing => playing()
    :planning => planning()
  }

  other_page = if page is :playing { "Right: how to plan" } else { "Left: how to play" }
  ui.column(() => {
    ui.label(other_page, align: :center)
    ui.label("Press Enter to play  (q quits)", style: Style { bold: true }, align: :center)
  })
}

fn playing() {
  ui.text(
    "Wave trucks on before the gate closes. Each tonne scores a point once it's across, even if the gate has closed by then."
  )
  ui.column(() => {
    key("a  Right", "admit the truck at the gate")
    key("h  Space", "hold it for a beat")
    key("d  Down", "send it on a detour, which costs {detour_fee} points")
    key("t", "plan several moves before you make them")
    key("u  Left", "undo. Or r to retry, n and p to change the level")
    key("s", "watch a safe sequence that solves the level")
  })

  ui.text(
    "Every decision moves each truck one cell. A gauge adds up the boxes on its curve: each is a truck's weight times the curve's number there. A hill strains it and a dip relieves it. Past its limit, your shift ends."
  )
  ui.text(
    "A truck marked !, as in 6!, is too heavy to cross this bridge alone. While it's on a hill, keep a companion in the dip."
  )
  ui.text(
    "The table shows what each gauge will read, beat by beat, if you admit or hold now and nothing else enters."
  )
}

fn planning() {
  ui.text("t opens the plan, and t or Esc closes it. Only Enter makes real moves.")
  ui.column(() => {
    key("Left Right", "move the cursor")
    key("Home End", "go to the next beat, or just past the last truck's move")
    key("a  h  d", "write an admit, a hold or a detour, and step right")
    key("i", "insert a hold, if the gate's last beat is a hold")
    key("x", "remove the move, so later ones come a beat sooner")
    key("c", "turn the moves from the cursor on into holds")
    key("u", "take back the last edit, but never a real move")
    key("Enter", "close the plan, and make the moves before the cursor")
  })

  ui.text(
    "In the Plan row, 4t is an admit, d4t a detour and . a hold. A move with no truck left is ?, and counts as a hold. × is after the gate has closed. Under each move is what the gauges would read after it."
  )
  ui.text(
    "The bridge shows how things would stand just before the cursor's move. The line under the table judges the whole plan."
  )
  ui.text("Your real moves are written into the plan, and undo and retry keep it.")
}

fn key(keys: Str, action: Str) {
  ui.row(() => {
    ui.label(keys, style: Style { color: :cyan, bold: true }, width: :fixed(11))
    ui.label(action)
  })
}
