import ./board { expect_board, keys_of, label_of }
import ./campaign { level_at }
import ./demo_screen { demo_beat }
import ./game_screen { rolling_beat }
import ./model { Model }
import ./player { Player, after, down, escape, keys_for, left, quit_question, right, screen_after }

test "an admitted truck leaves the queue, and moves a cell with each decision" {
  expect screen_after("").contains("3t 4t 2t 5t 3t")
  lines = screen_after("ahd")
    .lines()
    .filter(line => not line.is_blank())
    .map(line => Text(line.trim_end()))
  expect lines[0].ends_with("Score -3 of 17   Gate closes in 14")
  expect lines[1] == " Next in line   2t 5t 3t"
  expect lines[2] == "  3t▙ 5t▙ 2t▙ ●         3t▙"
}

test "the arrows and Space do the same as the letters" {
  expect screen_after(right + " " + down) == screen_after("ahd")
  expect screen_after("ah" + left) == screen_after("a")
}

test "the last line has the keys that are of use now" {
  expect screen_after("")
    .contains(" a admit h hold d detour t plan u undo r retry s solve n/p level ? help q quit")
  expect screen_after("t")
    .contains(" ←→ move a/h/d write i ins x del c clear u undo Enter play t close ? help q quit")
  expect screen_after("s").contains("Space pause or resume")

  var player = after(1, "aaah")
  expect keys_of(player.grid())
    == "n next level  u undo  r retry  s solve  p previous  ? help  q quit"
  _ = player.press("s")
  expect keys_of(player.grid()) == "Space pause or resume  s back to your game  q quit"
}

test "time stands still while there's a decision to make" {
  var player = Player.new()
  before = player.press("a")
  expect player.wait(20, 1s) == before
}

test "the last trucks roll across by themselves" {
  var player = Player.new()
  expect player.press("ahhhaahhhaa").contains("rolling across")
  expect player.wait(14, rolling_beat).contains("★★★ Shift over: 17t delivered.")
}

test "an overload names the gauge, and later moves do nothing" {
  expect screen_after("aaah").contains("Overload! Gauge A read 56, over its limit of 40.")
  expect screen_after("aaahahd") == screen_after("aaah")
}

test "a small terminal says what it needs, and takes no moves unseen" {
  var player = Player.new(each((79, 24), (80, 23)))
  expect player.press("a").contains("at least 80 by 24") and player.game().beat == 0
}

test "trucks stop rolling while the terminal is too small, and go on when it has room" {
  var player = Player.new()
  before = player.press(each("ahhhaahhhaa", "s"))
  player.terminal.resize((79, 24))
  _ = player.screen()
  _ = player.wait(3, demo_beat)
  player.terminal.resize((80, 24))
  expect player.screen() == before
  expect player.wait(1, demo_beat) != before
}

test "a wider terminal has the same board in its middle" {
  (level, margin) = (each(1, 8), each(1, 20))
  var narrow = Player.new((80, 24), level), wide = Player.new((80 + 2 * margin, 24), level)
  _ = narrow.press("aha")
  _ = wide.press("aha")
  expect wide.grid().rows.map(row => copy row[margin..margin + 80]) == narrow.grid().rows
}

test "a taller terminal gets gaps and taller curves as soon as they fit" {
  (rows, last_row) = each((29, 24), (30, 30), (32, 30), (33, 33), (38, 33), (39, 39), (50, 39))
  var player = Player.new((80, rows), 8)
  expect player.grid().find_row("q quit") == last_row - 1
}

test "a gauge shows its reading, and the product that each truck adds" {
  screen = screen_after("ahhhhhha")
  expect screen.contains(" 8   4   6   8   6   4   2") and screen.contains("-6  -3  -4")
  expect screen.contains("  2 limit 40")
}

// Returns the numbers on the first line that has this label.
fn numbers_on(screen: Str, label: Str) -> List<Int> {
  lines = screen.lines()
  line = lines.first_where(text => text.contains(label)) else panic("no line has that label")
  line.words().filter_map(word => word.to_int())
}

test "the preview has a row for admitting and a row for holding" {
  screen = screen_after("a")
  expect numbers_on(screen, "If admit")
    == [20, 34, 48, 50, 36, 22, 2, -17, -24, -28, -25, -18, -11, -4]
  expect numbers_on(screen, "If hold") == [12, 18, 24, 18, 12, 6, -6, -9, -12, -12, -9, -6, -3, 0]
}

test "the meter goes on to show what the preview said" {
  var player = Player.new()
  promised = numbers_on(player.press("ahhh"), "If admit")
  for holds, reading in promised[..12] {
    screen = player.press(if holds == 0 { "a" } else { "h" })
    expect numbers_on(screen, "limit 40")[0] == reading
  }
}

test "a coming overload is counted down" {
  expect screen_after("aa").contains("Gauge A will pass its limit in 2 beats")
  expect screen_after("aah").contains("Gauge A will pass its limit in 1 beat ")
}

test "u takes back an overload, r starts again, and n and p change the level" {
  expect screen_after("aahu") == screen_after("aa")
  expect screen_after("aaahu").contains("Best 0   Score 0 of 17   Gate closes in 14")
  expect screen_after("ahdr") == screen_after("")
  expect screen_after("annp").contains("Level 2: A friend ahead")
}

test "typing each level's solution wins it, and the smallest screen has room for everything" {
  var player = Player.new()
  for _ in 1..=30 {
    (screen, model) = (player.screen(), Model.new(player.app.session.level))
    expect screen.contains(player.app.session.level.tip) and screen.contains("q quit")
    expect screen.contains(model.line.map(weight => label_of(model, weight)).join(" "))
    expect not screen.contains("…")
    _ = player.press(keys_for(player.app.session.level.solution))
    expect player.wait(16, rolling_beat).contains("★★★ Shift over")
    _ = player.press("n")
  }
}

test "any keys leave a whole screen, at any size" (choices: List<u8>, wider: u8, taller: u8) {
  var player = Player.new((80 + wider / 8, 24 + taller / 8))
  _ = player.screen()
  for choice in choices.first_items(100) {
    events = player.terminal.active_events()
    player.terminal.send_event(events[choice % events.size])
    screen = player.wait(1, rolling_beat)
    expect screen.contains(if player.app.is_asking_to_quit { quit_question } else { "q quit" })
  }
}

test "s plays the safe sequence, and leaves the player's game and best score alone" {
  var player = Player.new()
  before = player.press("ah")
  expect player.press("s").contains("next it will admit")
  expect player.wait(30, demo_beat).contains("it scored 17")
  expect player.press("ads") == before
}

test "s plays the sequence of the level that the player is on, from its start to its target" {
  number = each(2..=12)
  level = level_at(number)
  var player = after(number - 1, "nds"), model = Model.new(level)
  for move in level.solution {
    expect_board(player.grid(), model)
    expect player.status() == "The known safe sequence: next it will {move}."
    _ = player.wait(1, demo_beat)
    model.advance(move)
  }

  while model.allows(:hold) {
    expect_board(player.grid(), model)
    _ = player.wait(1, rolling_beat)
    model.advance(:hold)
  }

  expect player.status() == "The known safe sequence: it scored {level.target}."
  expect player.app.session.best_score() is none
}

test "Esc leaves the safe sequence or the help" {
  var player = Player.new()
  before = player.press("a")
  expect player.press(each("s", "?")) != before
  expect player.press(escape) == before
}

test "Space pauses the safe sequence" {
  var player = Player.new()
  paused = player.press("s ")
  expect player.wait(3, demo_beat) == paused
  _ = player.press(" ")
  expect player.wait(1, demo_beat).contains("next it will hold")
}

test "the help fits the screen, and the game waits behind it" {
  var player = Player.new()
  before = player.press("a")
  expect player.press("?ahd").contains("Press Enter to play")
  expect player.press(each("\r", " ", "?")) == before
}

test "trucks stop rolling behind the help" {
  var player = Player.new()
  before = player.press("ahhhaahhhaa")
  _ = player.press("?")
  _ = player.wait(3, rolling_beat)
  expect player.press("?") == before
}
