// What each of the plan's keys does. A cursor counts the beats ahead, and is 0 on the next one.
import ./game { Game, Move }
import ./plan_outcome
import ./plan { Plan }

pub type Command = left | right | home | end | write(Move) | insert | remove | clear

// Returns where the cursor goes.
pub fn apply(edit plan: Plan, game: Game, cursor: Size, command: Command) -> Size {
  beat = game.beat + cursor
  match command {
    :left => return max(cursor - 1, 0)
    :right => return step_right(game, cursor)
    :home => return 0
    :end => return past_last_truck(plan, game)
    _ if beat >= game.shift.beats => {}  // The gate has closed by then.
    :write(move) => {
      plan.write(beat, move)
      return step_right(game, cursor)
    }
    :insert => if ends_in_hold(plan, game) { plan.insert_hold(beat) }
    :remove => plan.remove(beat)
    :clear => plan.clear_from(beat)
  }

  cursor
}

fn step_right(game: Game, cursor: Size) -> Size { min(cursor + 1, plan_outcome.length(game) - 1) }

fn ends_in_hold(plan: Plan, game: Game) -> Bool {
  game.beat + past_last_truck(plan, game) < game.shift.beats
}

// An admit or a detour that has no truck counts as a hold.
fn past_last_truck(plan: Plan, game: Game) -> Size {
  last = plan_outcome.marks(game, plan).find_last_where(mark => mark is :admit(_) | :detour(_))
    else return 0
  last + 1
}
