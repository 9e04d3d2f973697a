// Plans by the keys, and checks examples of what the screen then shows.
import ./campaign { LevelNumber, level_at }
import ./game { Move }
import ./model { Model }
import ./plan_board { cursor_of, expect_plan, under_cursor }
import ./plan_outcome
import ./player {
  Player, after, down, end, escape, home, key_for, left, quit_question, right, solution_keys,
}

fn Player.header(edit self) -> Text { @grid().text(0) }

fn Player.cursor(edit self) -> Int { cursor_of(@grid()) }

// Returns a whole row of the table, from the next beat on, by scrolling a copy of the player's.
fn Player.row(self, row: Int) -> List<Text> {
  var reader = Player.new(), texts = List<Text>()
  reader.app = @app
  _ = reader.press(home)
  for _ in 0..plan_outcome.length(@game()) {
    texts.push(under_cursor(reader.grid(), row).text)
    _ = reader.press(right)
  }

  texts
}

fn Player.moves(self, count: Size) -> Text { @row(1)[..count].join(" ") }

fn Player.readings(self, first: Size, last: Size) -> Text { @row(2)[first - 1..last].join(" ") }

test "t opens the plan, and t or Esc closes it" {
  var player = after(2, "ah")
  before = player.screen()
  opened = player.press("t")
  expect opened.contains("Planning") and not opened.contains("If admit")
  expect player.press("t") == before
  expect player.press("t") == opened and player.press(escape) == before
}

test "the help goes back to the plan" {
  var player = after(2, "aht" + right)
  before = player.screen()
  expect player.press("?").contains("Press Enter to play")
  expect player.press(escape) == before
  expect player.press("?\r") == before
}

test "the quit question goes back to the help, and that to the plan with its cursor and edits" {
  var player = after(2, "tahh?q")
  expect player.screen().contains(quit_question)
  expect player.press("n").contains("t opens the plan")
  expect player.press(escape).contains(" 24 limit 40") and player.cursor() == 4
  expect player.status() == "The plan is safe, and scores 4 of 31."
  _ = player.press("u")
  expect player.status() == "The plan is safe, and scores 0 of 31." and player.cursor() == 1
}

test "the header has the safe sequence's figures while it's watched, but never the plan's" {
  var player = after(1, "ahhhaahhhaa\rrd" + "s ")
  expect player.header().ends_with("Best 17   Score 0 of 17   Gate closes in 17")
  _ = player.press("s")
  expect player.header().ends_with("Best 17   Score -3 of 17   Gate closes in 16")
  expect player.press("ta").contains("  8 limit 40")
  expect player.header().ends_with("Planning   Best 17   Score -3 of 17   Gate closes in 16")
  expect player.status() == "The plan overloads gauge A in 5 beats, at 42, and scores -3 of 17."
}

test "after a retry, the plan has the whole attempt, at each beat of making it again" {
  number = each(1..=12)
  level = level_at(number)
  var player = Player.new((80, each(24, 50)), number), model = Model.new(level)
  _ = player.press(solution_keys(number) + "r")
  moves = copy level.solution + List.filled(level.shift.beats - level.solution.size, Move.hold)
  for beat, move in level.solution {
    _ = player.press("t")
    expect_plan(player.grid(), model, moves[beat..], 1)
    _ = player.press("t" + key_for(move))
    model.advance(move)
  }
}

test "a failed attempt is there to mend, and a tie names the first gauge" {
  // C reads 50, and is over its limit too.
  var player = after(6, "adaahahhhhhhaaaut")
  expect player.status() == "The plan overloads gauge A in 1 beat, at 91, and scores -3 of 36."
}

test "the header drops what it has no room for, rather than cut it short" {
  var short = after(1, "t"), long = after(4, "aaart"), last = after(Int.max_value(), "t")
  expect short.header().starts_with("Level 1: First shift  ")
  expect long.header()
    == "Level 4                  Planning   Best 0   Score 0 of 21   Gate closes in 19"
  expect last.header().starts_with("Level 9223372036854775807  ")
  _ = last.press("t" + "h".repeat(200) + "rt")
  expect last.header().starts_with("Planning   Best 0   Score 0 of ")
}

test "the cursor goes right through the table and back, and the picture follows it" {
  number = each(1, 6, 8, 12)
  level = level_at(number)
  var player = after(number, solution_keys(number) + "rt")
  moves = copy level.solution + List.filled(level.shift.beats - level.solution.size, Move.hold)
  last = level.shift.beats + level.shift.bridge.length - 1
  for cursor in 2..=last + 1 {
    _ = player.press(right)
    expect_plan(player.grid(), Model.new(level), moves, min(cursor, last))
  }

  for cursor in reverse 0..last {
    _ = player.press(left)
    expect_plan(player.grid(), Model.new(level), moves, max(cursor, 1))
  }
}

test "End goes just past the last truck's move, and Home goes to the next beat" {
  var player = after(2, "ahhhhdr" + "at" + end)
  expect player.cursor() == 6
  _ = player.press(home)
  expect player.cursor() == 1
}

test "End is Home if there's no admit or detour ahead" {
  var player = after(2, "aht" + right + end)
  expect player.cursor() == 1
}

test "the plan opens on the next beat, wherever it was closed" {
  var player = after(2, "t" + right + "tt")
  expect player.cursor() == 1
}

test "sliding a truck by two beats turns an overload into a safe plan" {
  var player = after(2, "tahha")
  expect player.moves(5) == "4t . . 6! ." and player.readings(1, 8) == "8 16 24 44 48 52 56 28"
  expect player.status() == "The plan overloads gauge A in 4 beats, at 44, and scores 0 of 31."
  _ = player.press(left + "i")
  expect player.status().starts_with("The plan overloads gauge A in 7 beats, at 44,")
  _ = player.press("i")
  expect player.readings(1, 10) == "8 16 24 32 24 28 32 28 36 20"
  expect player.status() == "The plan is safe, and scores 10 of 31."
  _ = player.press("xx")
  expect player.readings(1, 8) == "8 16 24 44 48 52 56 28"
  expect player.press(escape) == after(2, "").screen() and player.header().ends_with("closes in 25")
}

test "Space and Down write what h and d do" {
  expect after(2, "tdd" + home + " " + down).screen() == after(2, "thd").screen()
}

test "a real move takes the place of the planned one, and undo doesn't bring that back" {
  var player = after(4, "tadahhhhahhahhha")
  expect player.status() == "The plan is safe, and scores 21 of 21."
  _ = player.press("tht")
  expect player.moves(7) == "d2t 9! . . . . 4t"
  expect player.status() == "The plan overloads gauge A in 4 beats, at 54, and scores -3 of 21."
  _ = player.press("tut")
  expect player.moves(2) == ". d2t"
  _ = player.press("a")
  expect player.status() == "The plan is safe, and scores 21 of 21."
}

test "a plan starts from the trucks on the deck, and c clears it from the cursor on" {
  var player = after(8, "ahhahat")
  expect player.status() == "The plan overloads gauge B in 4 beats, at 45, and scores 0 of 54."
  screen = player.press("aahahhaahhahhahha")
  expect player.status() == "The plan is safe, and scores 54 of 54."
  expect ["  0 limit 52", " 26 limit 42", " 44 limit 52"].all(meter => screen.contains(meter))
  expect player.row(4)[24] == "51"
  _ = player.press(home + right.repeat(3) + "c")
  expect player.moves(5) == "2t 3t . . ."
  expect player.status() == "The plan is safe, and scores 19 of 54."
}

test "the gate's last beat takes a truck, and nothing pushes it past the gate" {
  var player = after(1, "t" + right.repeat(16) + "a")
  expect player.row(1)[16..18] == ["3t", "×"]
  expect player.status() == "The plan is safe, and scores 3 of 17."
  before = player.screen()
  for key in "ahdixc".chars { expect player.press("{key}") == before }

  _ = player.press(right.repeat(20))
  expect player.cursor() == 30 and player.readings(30, 30) == "-3"
  at_home = player.press(home)
  expect player.press("i") == at_home and player.row(1)[16] == "3t"
  _ = player.press("x" + end)
  expect player.row(1)[15..18] == ["3t", ".", "×"] and player.cursor() == 17
}

test "a move with no truck counts as a hold, until one is freed for it" {
  var player = after(1, "t" + "d".repeat(17) + end)
  expect player.moves(7) == "d3t d4t d2t d5t d3t ? ?" and player.cursor() == 6
  expect player.status() == "The plan is safe, and scores -15 of 17."
  _ = player.press(home + "i" + right + "h")
  expect player.moves(8) == ". . d3t d4t d2t d5t d3t ?"
}

test "numbers of four characters don't run together, and ten beats still show after the cursor" {
  var player = after(4, "taaaaaaa")
  expect player.moves(7) == "2t 9! 4t 6! 5t 7! ?" and player.screen().contains("170 limit 40")
  expect player.screen().contains("  -30  -72 -100  -97 ")
  expect player.readings(11, 14) == "-30 -72 -100 -97"
  moves = List.filled(7, Move.admit) + List.filled(12, Move.hold)
  expect_plan(player.grid(), Model.new(level_at(4)), moves, 8)
}

test "Enter makes a winning plan's moves, and undo takes back the last" {
  var player = after(3, "tahaahhhahhhhha")
  screen = player.screen()
  expect player.cursor() == 15 and player.readings(15, 25) == "28 27 26 36 27 18 24 20 30 40 30"
  trucks = screen.words().filter(word => word.ends_with("▙")).map(word => Text(word))
  expect trucks.join("") == "5t▙7!▙2t▙3t▙6!▙"
  expect not screen.contains("Next in line") and screen.contains(" 27 limit 40")
  expect player.header().ends_with("Score 0 of 23   Gate closes in 19")
  expect player.status() == "The plan is safe, and scores 23 of 23."

  expect player.press("\r").contains("rolling across")
  expect player.wait(14, 160ms).contains("Best 23   Score 23 of 23")
  expect player.press("u").contains(" 39 limit 40") and player.header().ends_with("closes in 6")
  _ = player.press("t")
  expect player.moves(7) == "5t . . . . . ×"
}

test "Enter stops at an overload, and the plan outlasts a retry and a change of level" {
  var player = after(4, "taaaaaaa")
  expect player.status().starts_with("The plan overloads gauge A in 3 beats, at 56,")
  ended = player.press("\r")
  expect player.game().beat == 3 and player.status().contains("Overload! Gauge A read 56")
  expect player.press("t") == ended
  _ = player.press("rt")
  expect player.moves(7) == "2t 9! 4t 6! 5t 7! ?"
  _ = player.press("tnpt")
  expect player.moves(7) == "2t 9! 4t 6! 5t 7! ?"
}

test "each level keeps its own plan" {
  var player = after(1, "tahhhaahhhaatnt")
  expect player.row(1)[..25] == List.filled(25, Text("."))
  _ = player.press("ahhhhhahhahhhaahhahatpt")
  expect player.status() == "The plan is safe, and scores 17 of 17."
  expect player.header().ends_with("Planning   Score 0 of 17   Gate closes in 17")
  screen = player.press("tnt")
  expect player.status() == "The plan is safe, and scores 31 of 31."
  expect player.press("u") == screen
}

test "a level's plan is the one from the latest visit, however many levels came between" {
  var player = after(1, "tatn" + "tdtn" + "thatpp" + "t" + right + "atnn" + "t")
  expect player.header().starts_with("Level 3") and player.moves(3) == ". 6! ."
  expect player.status() == "The plan overloads gauge A in 12 beats, at 48, and scores 0 of 23."
  _ = player.press("tpt")
  expect player.moves(2) == "d4t ." and player.status() == "The plan is safe, and scores -3 of 31."
  screen = player.press("tpt")
  expect player.moves(3) == "3t 4t ."
  expect player.status() == "The plan overloads gauge A in 4 beats, at 48, and scores 0 of 17."
  expect player.press("u") == screen
}

test "u takes back a clear, and then each write that changed the plan" {
  var player = after(1, "tahhhaahhhaa" + home + "ctt")
  for (score, cursor) in [(17, 1), (14, 11), (9, 10), (7, 6), (3, 5), (0, 1), (0, 1)] {
    _ = player.press("u")
    expect player.status() == "The plan is safe, and scores {score} of 17."
    expect player.cursor() == cursor
  }
}

test "u takes back a remove, but not a real move or an edit from before one" {
  var player = after(1, "tahhhaahhhaa" + home + right + "x")
  expect player.status() == "The plan overloads gauge A in 6 beats, at 44, and scores 0 of 17."
  _ = player.press("U")
  expect player.status() == "The plan is safe, and scores 17 of 17."
  screen = player.press("ctat")
  expect player.status() == "The plan is safe, and scores 3 of 17."
  expect player.press("u") == screen and screen.contains("  6 limit 40")
  expect player.header().ends_with("Gate closes in 16")
}

test "undo and retry in the game keep the edits, and u goes to the edit's own beat" {
  var player = after(1, "ahtdturt")
  expect player.moves(4) == "3t . d4t ."
  _ = player.press("u")
  expect player.moves(4) == "3t . . ." and player.cursor() == 3
}

test "keys that make no decision and change no level keep the edits" {
  var player = after(1, "tad" + home + each("\rt", "tpt", "tsst", "??", right.repeat(30)) + "u")
  expect player.screen() == after(1, "ta").screen()
}

test "a decision forgets the edits, even if it's the planned move, or is undone" {
  var player = after(1, "tad" + each("taut", left + "\rut"))
  screen = player.screen()
  expect player.moves(3) == "3t d4t ." and player.press("u") == screen
}

test "u brings back a move with no truck that an insert pushed off the end" {
  var player = after(1, "t" + "d".repeat(17) + home)
  before = player.screen()
  expect player.press("i") != before and player.press("u") == before
  expect player.app.session.editor.plan.moves == List.filled(17, Move.detour)
}

test "a detour that comes after the overload costs nothing" {
  var player = after(4, "taadd")
  expect player.moves(4) == "2t 9! d4t d6!"
  expect player.status() == "The plan overloads gauge A in 3 beats, at 48, and scores -3 of 21."
  expect player.press("\r").contains("Score -3 of 21")
}

test "Enter makes only the moves before the cursor, and undo takes them back one by one" {
  var player = after(2, "tahda" + left + "\r")
  for made in ["ahd", "ah", "a", ""] {
    expect player.screen() == after(2, made).screen()
    _ = player.press("u")
  }

  expect player.press("t\r") == after(2, "").screen()
}

test "Enter leaves the last trucks to roll on, however far ahead the cursor is" {
  var player = after(1, "t" + each("hhhhhhhhhhhhhhhha", "ddddaa") + right.repeat(30) + "\r")
  expect player.screen().contains("× 3t▙")
  expect player.status() == "The last trucks are rolling across. Enter skips the wait."
}

// The first plan is the safe sequence, and the second puts every truck on at once.
fn expect_room_for_plans(number: LevelNumber) {
  level = level_at(number)
  (model, beats) = (Model.new(level), level.shift.beats)
  var player = after(number, "t" + solution_keys(number))
  moves = copy level.solution + List.filled(beats - level.solution.size, Move.hold)
  expect_plan(player.grid(), model, moves, level.solution.size + 1)
  _ = player.press(home + "a".repeat(beats) + end)
  expect_plan(player.grid(), model, List.filled(beats, Move.admit), model.line.size + 1)
}

test "the plan fits the screen with the longest line, and on the last level" {
  expect_room_for_plans(each(103, Int.max_value()))
}

test "the plan fits the screen on any level" (number: LevelNumber) { expect_room_for_plans(number) }
