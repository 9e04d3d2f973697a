// Draws the top line, which has the level, the scores and the time that's left.
import extra/tui { Frame, Style }
import ./game { Game }
import ./session { Session }

// `game` is the player's or the safe sequence's. The best score is always the player's.
pub fn draw(edit frame: Frame, session: Session, game: Game) {
  put(edit frame, full_name(session), "  {figures(session, game)}")
}

// The figures are the real game's, and the level's name makes room for them.
pub fn draw_planning(edit frame: Frame, session: Session) {
  right = "  Planning   {figures(session, session.game())}"
  names = [full_name(session), " Level {session.number}"]
  name = names.first_where(text => text.size + right.size <= frame.columns) else ""
  put(edit frame, name, right)
}

fn full_name(session: Session) -> Text { " Level {session.number}: {session.level.title}" }

fn figures(session: Session, game: Game) -> Text {
  gate = if game.phase() is :open {
    "Gate closes in {game.shift.beats - game.beat}"
  } else {
    "Gate closed"
  }

  best = if session.best_score() is some(score) { "Best {score}   " } else { "" }
  "{best}Score {game.score()} of {session.level.target}   {gate.pad_end(17)} "
}

fn put(edit frame: Frame, left: Str, right: Str) {
  style = Style { reverse: true, bold: true }
  frame.put(0, 0, left.pad_end(frame.columns), style)
  frame.put(frame.columns - right.size, 0, right, style)
}
