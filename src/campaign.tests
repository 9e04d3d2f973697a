import ./bridge { Truck }
import ./level { safe_score }

// Returns whether the level's solution admits a truck that would overload the bridge by itself.
fn needs_a_companion(level: Level) -> Bool {
  crossing = level.shift.bridge
  for at, move in level.solution.filter(made => made is not :hold) {
    alone = [Truck { weight: level.shift.queue[at], entered: 0 }]
    for beat in 0..crossing.length {
      if move is :admit and crossing.is_overloaded(alone, beat) { return true }
    }
  }

  false
}

test "each lesson's target is all of its freight, less its detours" {
  expect lessons.map(level => level.target) == [17, 31, 23, 21, 25, 36, 31, 54]
}

test "every lesson but the first has a truck that can't cross alone" {
  for at, level in lessons { expect needs_a_companion(level) == (at > 0) }
}

test "no lesson is won by waving everyone on at once" {
  for level in lessons {
    expect safe_score(level.shift, level.shift.queue.map(_ => :admit)) is none
  }
}

fn expect_playable(number: LevelNumber) {
  made = level_at(number)
  expect safe_score(made.shift, made.solution) == made.target
  expect needs_a_companion(made)
  expect made.shift.queue.size <= 21
}

test "the first made-up levels can be won, and need companions" {
  for number in 9..=100 { expect_playable(number) }
}

test "so can any other" (number: LevelNumber) {
  if number > 8 { expect_playable(number) }
}

test "so can the last" { expect_playable(Int.max_value()) }

test "a number always gives the same level, and the next round gives another" {
  expect level_at(40) == level_at(40)
  expect level_at(40).shift.queue != level_at(44).shift.queue
}
