// All of the program's state: the player's session, and whatever is shown in its place.
import ./campaign { LevelNumber }
import ./demo { Demo }
import ./help { HelpPage }
import ./session { Session }

// A `demo` has a game of its own, so watching one changes neither the player's game nor a best
// score.
pub data App {
  session: Session,
  demo: Demo? = none,
  help: HelpPage? = none,
  is_asking_to_quit: Bool = false,
}

pub fn App.new(number: LevelNumber) -> App { App { session: Session.new(number) } }
