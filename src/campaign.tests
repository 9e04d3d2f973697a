import ./bridge { Truck }
import ./level { safe_score }

// Returns whether the level's solution admits a truck that would overload the bridge by itself.
fn needs_a_companion(level: Level) -> Bool {
  crossing = level.shift.bridge
  for at, move in level.solution.filter(made => made is not :hold) {
    alone = [Truck { weight: level.shift.queue[at], entered: 0 }]
    for beat in 0..crossing.length {
      if move is :admit and crossing.is_overloaded(alone, beat) { return true }
    }
  }

  false
}

test "each lesson's target is all of its freight, less its detours" {
  expect lessons.map(level => level.target) == [17, 31, 23, 21, 25, 36, 31, 54]
}

test "each lesson's gate stays open a few beats longer than its sequence takes" {
  expect lessons.map(level => level.shift.beats - level.solution.size) == [6, 5, 5, 4, 4, 5, 3, 3]
}

test "every lesson but the first has a truck that can't cross alone" {
  for at, level in lessons { expect needs_a_companion(level) == (at > 0) }
}

test "no lesson is won by waving everyone on at once" {
  for level in lessons {
    expect safe_score(level.shift, level.shift.queue.map(_ => :admit)) is none
  }
}

fn expect_playable(number: LevelNumber) {
  made = level_at(number)
  expect safe_score(made.shift, made.solution) == made.target
  expect needs_a_companion(made)
  expect made.shift.queue.size <= 21
  expect made.shift.beats == made.solution.size + 4
}

test "the first made-up levels can be won, and need companions" {
  for number in 9..=100 { expect_playable(number) }
}

test "so can any other" (number: LevelNumber) {
  if number > 8 { expect_playable(number) }
}

test "so can the last" { expect_playable(Int.max_value()) }

test "a number always gives the same level, and the next round gives another" {
  expect level_at(40) == level_at(40)
  expect level_at(40).shift.queue != level_at(44).shift.queue
}

// Players compare scores by a level's number, so a change to how levels are made has to be meant.
test "made-up levels are the same in every run and every build" {
  expect level_at(9).shift.queue == [3, 7, 3, 5, 4, 8, 5, 4]
  expect [9, 10, 11, 12, 40, 1000].map(number => level_at(number).target)
    == [39, 30, 31, 45, 102, 85]
}
