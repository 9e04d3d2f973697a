import ./short_bridge { short_bridge }

fn level_around(sequence: Str) -> Level? {
  Level.around("Test", "", short_bridge(), parse_steps(sequence) else panic("it didn't parse"), 2)
}

test "the sequence gives the queue, the time and the target" {
  level = level_around("2 6 x9 . 4") else panic("it was refused")
  expect level.shift.queue == [2, 6, 9, 4] and level.shift.beats == 7 and level.target == 9
  expect level.solution == [:admit, :admit, :detour, :hold, :admit]
}

test "a sequence that overloads the bridge is refused, even if that's after its last move" {
  expect level_around("6 . . . . 1") is none
  expect level_around("1 . . . . 6") is none
}

test "a sequence that earns nothing is refused" {
  expect level_around("") is none and level_around("x9 3") is none
}

test "moves that stop early or go on too long have no safe score" {
  level = level_around("2 6") else panic("it was refused")
  expect safe_score(level.shift, [:admit]) is none
  expect safe_score(level.shift, [:admit, :admit, :admit]) is none
}

test "a safe sequence may hold while its last truck is on the deck, but no longer" {
  level = level_around("2") else panic("it was refused")
  expect safe_score(level.shift, [:admit, :hold, :hold, :hold, :hold]) == 2
  expect safe_score(level.shift, [:admit, :hold, :hold, :hold, :hold, :hold]) is none
}

test "moves that run the gate's time out are safe, and score nothing for the trucks left in line" {
  level = level_around("2 6") else panic("it was refused")
  expect safe_score(level.shift, [:hold, :hold, :hold, :admit]) == 2
  expect safe_score(level.shift, [:hold, :hold, :hold, :admit, :admit]) is none
}

test "there's a star for each third of the target" {
  level = level_around("2 6 . . 1") else panic("it was refused")
  expect [-3, 2, 3, 5, 6, 8, 9, 20].map(score => level.stars(score)) == [0, 0, 1, 1, 2, 2, 3, 3]
}

test "a step is a dot or a weight" { expect parse_steps(each("0", "10", "x", "3 y")) is none }
