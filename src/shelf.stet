// The levels that the player has left, and the plan that was left on each.
import ./campaign { LevelNumber }
import ./level { Level }
import ./plan { Plan }

// The level is kept with its plan, so that the two are known to fit when the player comes back.
pub type Shelved { pub readonly level: Level, pub readonly plan: Plan }
  claim @plan.moves.size == @level.shift.beats

// Every key copies the session, and every change of level copies the map. Freezing the map and its
// entries makes those copies cheap.
pub type Shelf { by_number: Frozen<Map<LevelNumber, Frozen<Shelved>>> = Frozen.of(Map()) }

pub fn Shelf.new() -> Shelf { Shelf {} }

pub fn Shelf.put(edit self, number: LevelNumber, level: Level, plan: Plan) {
  proved require plan.moves.size == level.shift.beats

  @by_number.edit_value(entries => { entries[number] = Frozen.of(Shelved { level, plan }) })
}

// Returns a level and its plan, which leave the shelf, so that no copy can go stale. A level that
// isn't there comes with a new plan.
pub fn Shelf.take_out(edit self, number: LevelNumber) -> Shelved {
  if @by_number.edit_value(entries => entries.swap_remove(number)) is some(left) {
    return left.value
  }

  level = campaign.level_at(number)
  Shelved { plan: Plan.new(level.shift), level }
}

// The rest of this file is for Session's claims.

pub spec fn on_shelf(shelf: Shelf, number: LevelNumber) -> Shelved? {
  entry = try shelf.by_number.value.get(number)
  entry.value
}
