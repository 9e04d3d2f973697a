import ./short_bridge { short_bridge }

fn new_game(queue: [Weight], beats: Size = 10) -> Game {
  Game.new(Shift { bridge: short_bridge(), queue, beats })
}

fn after(queue: [Weight], moves: [Move], beats: Size = 10) -> Game {
  var game = new_game(queue, beats)
  for move in moves {
    if not game.play(move) { panic("{move} was refused") }
  }

  game
}

test "a truck scores when it leaves the deck, and not before" {
  var game = after([3], [:admit, :hold, :hold, :hold])
  expect game.score() == 0 and game.phase() == :clearing
  expect game.play(:hold)
  expect game.score() == 3 and game.phase() == :finished
}

test "every kind of decision moves the trucks on" (move: Move) {
  game = after([1, 1], [:admit, move])
  expect game.on_deck()[0].cell(game.beat) == 1
}

test "a detour costs three points, and the truck never touches the deck" {
  game = after([9, 2], [:detour])
  expect game.score() == -3 and game.waiting == [2] and game.on_deck().is_empty()
}

test "a heavy truck overloads the bridge alone, and crosses behind a companion" {
  expect after([6], [:admit, :hold]).phase() == :overloaded
  game = after([2, 6], [:admit, :admit, :hold, :hold, :hold, :hold])
  expect game.phase() == :finished and game.score() == 8
}

test "an overload keeps the score so far, and ends the game" (move: Move) {
  var game = after([2, 7, 1], [:admit, :hold, :hold, :admit, :hold])
  expect game.phase() == :overloaded and game.score() == 2
  expect not game.play(move)
}

test "an imagined game goes on past an overload" {
  var game = after([7, 2], [:admit, :hold])
  expect game.phase() == :overloaded
  game.advance(:admit)
  expect game.reading(game.shift.bridge.gauges[0]) == -20 and game.waiting == []
}

test "once the gate has closed, trucks can only roll on" {
  var game = after([1, 1, 1], [:hold, :admit], beats: 2)
  expect not game.play(:admit)
  expect not game.play(:detour)
  expect game.play(:hold)
}

test "a shift with no trucks or no time is already finished" {
  expect new_game([]).phase() == :finished and new_game([5], 0).phase() == :finished
}

// The model keeps a weight for each cell, and shifts them along, where a Game keeps times of entry.
test "it agrees with a model of the deck" (queue: List<Weight>, moves: List<Move>) {
  var game = new_game(queue), deck = [0; 4], next = 0, beat = 0, score = 0, reading = 0
  for move in moves {
    is_open = beat < 10 and next < queue.size
    is_allowed = reading <= 40 and (is_open or (move is :hold and deck != [0; 4]))
    expect game.play(move) == is_allowed
    if not is_allowed { continue }

    score += deck[3] - (if move is :detour { 3 } else { 0 })
    deck = [if move is :admit { queue[next] } else { 0 }, deck[0], deck[1], deck[2]]
    reading = 4 * deck[0] + 8 * deck[1] - 4 * deck[2] - 2 * deck[3]
    beat += 1
    if move is not :hold { next += 1 }
    expect game.reading(game.shift.bridge.gauges[0]) == reading and game.score() == score
  }
}
