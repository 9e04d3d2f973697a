// Makes up safe sequences, by packing convoys onto a bridge as tightly as it will bear them.
import random
import ./bridge { Bridge, Truck, Weight }
import ./level { Step }

const light_weights: [Weight; 4] = [2, 3, 4, 5]
const heavy_weights: [Weight; 4] = [6, 7, 8, 9]
const longest_gap = 8

// A truck that's too heavy to cross alone, between the two companions that get it across.
data Convoy { leader: Truck, heavy: Truck, follower: Truck }

fn Convoy.trucks(self) -> [Truck; 3] { [@leader, @heavy, @follower] }

fn safe_convoys(crossing: Bridge, weight: Weight) -> List<Convoy> {
  var convoys = List<Convoy>()
  if crossing.carries_alone(weight) { return convoys }

  for lead in 1..=longest_gap {
    for lag in 1..=longest_gap {
      for ahead in light_weights {
        for behind in light_weights {
          convoy = Convoy {
            leader: Truck { weight: ahead, entered: 0 },
            heavy: Truck { weight, entered: lead },
            follower: Truck { weight: behind, entered: lead + lag },
          }

          if crossing.carries(convoy.trucks()) { convoys.push(convoy) }
        }
      }
    }
  }

  convoys
}

// Adds the group at the first beat from `earliest` on that's free and safe, and returns that beat.
// The group has to be safe by itself, so that at worst it fits once the deck is empty.
fn add_group(
  edit timetable: List<Truck>,
  crossing: Bridge,
  group: [Truck],
  earliest: Size,
) -> Size {
  require crossing.carries(group)

  var start = earliest
  loop {
    delayed = group.map(truck => Truck { ..truck, entered: truck.entered + start })
    is_free = delayed.all(truck => timetable.all(other => other.entered != truck.entered))
    if is_free and crossing.carries(copy timetable + delayed) {
      timetable.append(delayed)
      return start
    }

    start += 1
  }
}

fn to_steps(timetable: [Truck]) -> List<Step> {
  var steps = List<Step>()
  for truck in timetable.sorted_by(truck => truck.entered) {
    steps.grow_to(truck.entered, :hold)
    steps.push(:admit(truck.weight))
  }

  steps
}

// Returns a safe sequence with this many heavy trucks, their companions, some light trucks between
// them, and sometimes one to turn away.
pub fn sequence(edit rng: random.Rng, crossing: Bridge, heavy_trucks: Size) -> List<Step> {
  // The weight is drawn first, or the lightest would crowd out the rest by having the most convoys.
  by_weight = heavy_weights
    .map(weight => safe_convoys(crossing, weight))
    .filter(convoys => not convoys.is_empty())
  var timetable = List<Truck>(), earliest: Size = 0
  for _ in 0..heavy_trucks {
    convoys = rng.choice(by_weight) else panic("every bridge has a safe convoy")
    convoy = convoys[rng.below(convoys.size)]
    earliest = add_group(edit timetable, crossing, convoy.trucks(), earliest) + convoy.heavy.entered
    if rng.below(2) == 0 {
      extra = Truck { weight: light_weights[rng.below(light_weights.size)], entered: 0 }
      _ = add_group(edit timetable, crossing, [extra], earliest)
    }
  }

  var steps = to_steps(timetable)

  // A detour leaves the deck as a hold does, so it can take any hold's place.
  holds = List.filled_by(steps.size, beat => beat).filter(beat => steps[beat] is :hold)
  if rng.below(3) == 0 and rng.choice(holds) is some(beat) { steps[beat] = :detour(9) }
  steps
}
