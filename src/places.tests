// Each kind of screen that the player can be on, for tests that have to hold on all of them.
import ./player { Player, after, home }

// Each place is reached by typing its keys on level 2, and then giving the terminal its size.
pub table Place | keys: Str    | columns: Int | rows: Int | shows: Str {
  playing       | "ah"         | 80           | 24        | "Gate closes in 23"
  rolling       | "adddddd"    | 80           | 24        | "rolling across"
  finished      | "ddddddd"    | 80           | 24        | "Shift over"
  overloaded    | "aaah"       | 80           | 24        | "Overload!"
  help          | "ah?"        | 80           | 24        | "Press Enter to play"
  plan_help     | "aht?"       | 80           | 24        | "opens the plan"
  watching      | "ahs"        | 80           | 24        | "The known safe sequence"
  planning      | "ahdaut"     | 80           | 24        | "Planning"
  edited        | "ahtd{home}" | 80           | 24        | "Planning"
  asking        | "ahq"        | 80           | 24        | "Quit?"
  too_small     | "ah"         | 40           | 10        | "Make the terminal"
}

pub fn player_at(place: Place) -> Player {
  var player = after(2, place.keys)
  player.terminal.resize((place.columns, place.rows))
  expect player.screen().contains(place.shows)
  player
}
