// Checks what the keys do while the last trucks are rolling across.
import ./board { keys_of }
import ./campaign { level_at }
import ./game { Move }
import ./player { Player, StartingLevel, after, key_for, keys_for }

const rolling = "The last trucks are rolling across. Enter skips the wait."
const beat = 160ms

// On level 2, this closes the gate with 10t across. 7t more gets across before a lone 6! overloads
// the bridge.
const doomed_keys = "ahhhhhahhahhhaahhhhhhhhda"

// Some beats of a level's safe sequence, and the moves that are made there instead.
type Slips = List<(u8, Move)> where it.size <= 3

// Makes every decision of a shift, and then lets this many beats go by.
fn after_deciding(number: Int, slips: Slips, beats: Size) -> Player {
  level = level_at(number)
  var moves = copy level.solution, player = Player.new(level: number)
  moves.grow_to(level.shift.beats, :hold)
  for (at, move) in slips { moves[at % moves.size] = move }
  while player.game().phase() is :open { _ = player.press(key_for(moves[player.game().beat])) }
  _ = player.wait(beats, beat)
  player
}

test "Enter takes the last trucks across, and one undo goes back to before the last decision" {
  var player = after(1, "?\rahhhaahhhaa")
  expect player.status() == rolling
  ended = player.press("\r")
  expect not ended.contains("▙") and ended.contains("Best 17   Score 17 of 17")
  expect player.status() == "★★★ Shift over: 17t delivered."
  expect player.press("\r") == ended
  undone = player.press("u")
  expect undone.contains(" 26 limit 40")
  expect undone.contains("Best 17   Score 0 of 17   Gate closes in 7")
}

test "Enter skips the rest of a wait that has begun, behind a closed gate" {
  var player = after(2, "h".repeat(24) + "a")
  _ = player.wait(3, beat)
  expect player.game().beat == 28 and player.status() == rolling
  expect player.press("\r").contains("Best 4   Score 4 of 31")
  expect player.status() == "☆☆☆ Shift over: 4t delivered, 6 left in line."
}

test "Enter stops at an overload, and only the freight that's across by then scores" {
  var player = after(2, doomed_keys)
  expect player.game().phase() is :clearing and player.screen().contains("Score 10 of 31")
  ended = player.press("\r")
  expect ended.contains("Best 17   Score 17 of 31") and ended.contains("6!▙")
  expect player.status() == "★☆☆ Overload! Gauge A read 46, over its limit of 40."
}

test "an overload that the last trucks are rolling into is counted down" {
  var player = after(2, doomed_keys)
  expect player.status() == "Gauge A will pass its limit in 3 beats! Enter skips the wait."
  _ = player.wait(2, beat)
  expect player.status() == "Gauge A will pass its limit in 1 beat! Enter skips the wait."
  expect player.press("\r").contains("Best 17 ")
  expect player.status() == "★☆☆ Overload! Gauge A read 46, over its limit of 40."
}

test "while the last trucks roll, the line of keys has Enter, and no move or plan" {
  var player = each(after(1, "ahhhaahhhaa"), after(2, doomed_keys))
  expect keys_of(player.grid()) == "Enter skip  u undo  r retry  s solve  n/p level  ? help  q quit"
}

// This needs no model. It lets the trucks roll, and then looks back at what each beat's status
// said.
fn expect_true_warnings(edit player: Player) {
  var said = List<Text>()
  while player.game().phase() is :clearing {
    said.push(player.status())
    _ = player.wait(1, beat)
  }

  (_, overload) = player.status().cut_text("Overload! Gauge ")
  for at, status in said {
    when = if at == said.size - 1 { "1 beat" } else { "{said.size - at} beats" }
    expect status
      == if overload is some(rest) {
        "Gauge {rest[..1]} will pass its limit in {when}! Enter skips the wait."
      } else {
        rolling
      }
  }
}

test "rolling trucks warn of just the overload that comes" (number: StartingLevel, slips: Slips) {
  var player = after_deciding(number, slips, 0)
  expect_true_warnings(edit player)
}

// Starting the safe sequence late leaves heavy trucks without the companions behind them.
test "the warnings are true wherever the gate closes on a safe sequence" {
  number = each(1..=8)
  level = level_at(number)
  made = keys_for(level.solution[..each(1..=level.solution.size)])
  var player = after(number, "h".repeat(level.shift.beats - made.size) + made)
  expect_true_warnings(edit player)
}

test "each key that's offered as the trucks roll does something" (
  number: StartingLevel,
  slips: Slips,
) {
  var player = after_deciding(number + 1, slips, 0)
  if player.game().phase() is not :clearing { return }

  words = keys_of(player.grid()).split_in(ascii_set(" /")).map(word => Text(word))
  expect words.has("Enter")
  for key in words.filter(word => word.size == 1) + ["\r"] {
    var other = Player { app: player.app, terminal: Player.new().terminal }
    expect other.press(key) != player.screen() or other.terminal.has_quit()
  }
}

test "skipping ends the shift just as waiting does" (
  number: StartingLevel,
  slips: Slips,
  beats: u8,
) {
  var hasty = after_deciding(number, slips, beats % 8)
  var patient = after_deciding(number, slips, 17)
  expect hasty.press("\r") == patient.screen() and hasty.app == patient.app
}

test "skipping leaves the plan's later moves alone" {
  var player = after(1, "hhhhhhar" + "dddda")
  before = copy player.app.session.editor.plan
  expect player.press("\r").contains("Shift over")
  expect player.app.session.editor.plan == before and before.moves[6] is :admit
}

test "the Enter that makes a plan's moves doesn't skip as well" {
  var player = after(3, "tahaahhhahhhhha\r")
  screen = player.screen()
  expect not screen.contains("Planning") and screen.count("▙") == 5 and player.status() == rolling
  expect screen.contains("Score 0 of 23") and not screen.contains("Best")
  expect player.press("\r").contains("Best 23   Score 23 of 23")
}

test "the trucks roll on after p on the first level, and after the Enter that closes the help" {
  var player = after(1, "ahhhaahhhaa")
  before = player.screen()
  expect before.count("▙") == 5 and player.status() == rolling and not before.contains("Best")
  expect player.press("p") == before
  expect player.press("?").contains("Press Enter to play")
  expect player.press("\r") == before
  expect player.wait(14, beat).contains("Best 17   Score 17 of 17")
}

test "undo while they roll records nothing, nor does Enter or leaving with a decision to make" {
  var player = after(3, "ahaahhhahhhhhau")
  undone = player.screen()
  expect undone.contains(" 39 limit 40") and not undone.contains("Best")
  expect player.press("\r") == undone
  expect player.press(each("np", "pn", "r")) == after(3, "").screen()
}

test "in the safe sequence, Enter skips neither its last trucks nor the player's" {
  var player = after(1, "ahhhaahhhaa")
  before = player.screen()
  _ = player.press("s")
  watched = player.wait(11, 600ms)
  expect player.status() == "The known safe sequence: the last trucks are rolling across."
  expect player.press("\r") == watched
  expect player.press("s") == before
}

test "n and p count the shift for the level that's left, and go on at once" {
  (there, number, back) = each(("n", 3, "p"), ("p", 1, "n"))
  var player = after(2, "ahhhhhahhahhhaahhaha")
  expect player.status() == rolling
  expect player.press(there) == after(number, "").screen()
  expect player.press(back).contains("Best 31   Score 0 of 31")
}

test "a retry counts the shift, and keeps its plan" {
  var player = after(4, "adahhhhahhahhha")
  expect player.press("R").contains("Best 21   Score 0 of 21   Gate closes in 19")
  _ = player.press("t")
  expect player.status() == "The plan is safe, and scores 21 of 21."
}

test "a better shift raises the best score, and a worse one doesn't lower it" {
  var player = after(1, "dddda")
  expect player.press("r").contains("Best -9   Score 0 of 17")
  expect player.press("ahhhaahhhaar").contains("Best 17   Score 0 of 17")
  expect player.press("dddda\r").contains("Best 17   Score -9 of 17")
  expect player.status() == "☆☆☆ Shift over: 3t delivered, 4 detoured."
  expect player.press("rdddda" + each("r", "np")).contains("Best 17   Score 0 of 17")
}

test "leaving doesn't dodge an overload, and counts the freight that's across by then" {
  expect after(2, doomed_keys + each("r", "np", "pn")).screen().contains("Best 17   Score 0 of 31")
}

test "leaving counts what waiting does" (number: StartingLevel, slips: Slips, beats: u8) {
  var hasty = after_deciding(number + 1, slips, beats % 8)
  var patient = after_deciding(number + 1, slips, 17)
  key = each("r", "n", "p")
  expect hasty.press(key) == patient.press(key) and hasty.app == patient.app
}

test "the trucks roll on after n on the last level" {
  var player = after_deciding(Int.max_value(), [], 0)
  before = player.screen()
  expect player.status() == rolling and not before.contains("Best")
  expect player.press("n") == before
  expect player.wait(17, beat).contains("★★★ Shift over")
}
