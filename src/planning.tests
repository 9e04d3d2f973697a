// Plans by the keys, and checks examples of what the screen then shows.
import ./board { status_of }
import ./campaign { level_at }
import ./game { Move }
import ./model { Model }
import ./plan_board { cursor_of, expect_plan }
import ./player { Player }

const left = "\x1b[D"
const right = "\x1b[C"
const home = "\x1b[H"
const end = "\x1b[F"

fn after(level: Int, keys: Str) -> Player {
  var player = Player.new(level: level)
  _ = player.press(keys)
  player
}

fn Player.status(edit self) -> Text { status_of(@grid()) }

fn Player.header(edit self) -> Text { @grid().text(0) }

fn Player.cursor(edit self) -> Int { cursor_of(@grid()) }

fn Player.escape(edit self) -> Text {
  @session.send_event(:key(:escape, :plain))
  @screen()
}

fn solution_keys(level: Int) -> Text {
  level_at(level).solution.map(move => Text(move.name[..1])).join("")
}

test "t opens the plan, and t or Esc closes it" {
  var player = after(2, "ah")
  before = player.screen()
  opened = player.press("t")
  expect opened.contains("Planning") and not opened.contains("If admit")
  expect player.press("t") == before
  expect player.press("t") == opened and player.escape() == before
}

test "the help goes back to the plan" {
  var player = after(2, "aht" + right)
  before = player.screen()
  expect player.press("?").contains("Press Enter to play")
  expect player.escape() == before
  expect player.press("?\r") == before
}

test "after a retry, the plan has the whole attempt, at each beat of making it again" {
  number = each(1..=12)
  level = level_at(number)
  var player = Player.new((80, each(24, 50)), number), model = Model.new(level)
  _ = player.press(solution_keys(number) + "r")
  moves = copy level.solution + List.filled(level.shift.beats - level.solution.size, Move.hold)
  for beat, move in level.solution {
    _ = player.press("t")
    expect_plan(player.grid(), model, moves[beat..], 1)
    _ = player.press("t" + move.name[..1])
    model.advance(move)
  }
}

test "a failed attempt is there to mend, and a tie names the first gauge" {
  // C reads 50, and is over its limit too.
  var player = after(6, "adaahahhhhhhaaaut")
  expect player.status() == "The plan overloads gauge A in 1 beat, at 91, and scores -3 of 36."
}

test "the header drops what it has no room for, rather than cut it short" {
  var short = after(1, "t"), long = after(4, "aaart"), last = after(Int.max_value(), "t")
  expect short.header().starts_with("Level 1: First shift  ")
  expect long.header()
    == "Level 4                  Planning   Best 0   Score 0 of 21   Gate closes in 19"
  expect last.header().starts_with("Level 9223372036854775807  ")
  _ = last.press("t" + "h".repeat(200) + "rt")
  expect last.header().starts_with("Planning   Best 0   Score 0 of ")
}

test "the cursor goes right through the table and back, and the picture follows it" {
  number = each(1, 6, 8, 12)
  level = level_at(number)
  var player = after(number, solution_keys(number) + "rt")
  moves = copy level.solution + List.filled(level.shift.beats - level.solution.size, Move.hold)
  last = level.shift.beats + level.shift.bridge.length - 1
  for cursor in 2..=last + 1 {
    _ = player.press(right)
    expect_plan(player.grid(), Model.new(level), moves, min(cursor, last))
  }

  for cursor in reverse 0..last {
    _ = player.press(left)
    expect_plan(player.grid(), Model.new(level), moves, max(cursor, 1))
  }
}

test "End goes just past the last truck's move, and Home goes to the next beat" {
  var player = after(2, "ahhhhdr" + "at" + end)
  expect player.cursor() == 6
  _ = player.press(home)
  expect player.cursor() == 1
}

test "End is Home if there's no admit or detour ahead" {
  var player = after(2, "aht" + right + end)
  expect player.cursor() == 1
}

test "the plan opens on the next beat, wherever it was closed" {
  var player = after(2, "t" + right + "tt")
  expect player.cursor() == 1
}
