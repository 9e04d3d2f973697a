// What each of the plan's keys does. A cursor counts the beats ahead, and is 0 on the next one.
import ./game { Game }
import ./outlook
import ./plan { Plan }

pub type Command = left | right | home | end

// Returns where the cursor goes.
pub fn apply(plan: Plan, game: Game, cursor: Size, command: Command) -> Size {
  match command {
    :left => max(cursor - 1, 0)
    :right => min(cursor + 1, outlook.length(game) - 1)
    :home => 0
    :end => past_last_truck(plan, game)
  }
}

// An admit or a detour that has no truck counts as a hold.
fn past_last_truck(plan: Plan, game: Game) -> Size {
  last =
    outlook.marks(game, plan).find_last_where(mark => mark is :admit(_) | :detour(_)) else return 0
  last + 1
}
