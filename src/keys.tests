// Checks which keys the game takes, wherever the player is.
import ./places { Place, player_at }
import ./player { Player, after, home }

// The session is compared too, since the help or a small terminal could hide a move.
fn expect_alike(edit player: Player, edit other: Player) {
  expect player.grid() == other.grid()
  expect player.app == other.app and player.terminal.has_quit() == other.terminal.has_quit()
}

const alphabet = "abcdefghijklmnopqrstuvwxyz"

test "every capital does just what its small letter does, wherever the player is" {
  (place, letter) = (each(Place.all), "{each(alphabet.char_list())}")
  var small = player_at(place), capital = player_at(place)
  _ = small.press(letter)
  _ = capital.press(letter.upper_ascii())
  expect_alike(edit small, edit capital)
}

data Stroke { key: u8, is_capital: Bool, then_waits: Bool }
type Strokes = List<Stroke> where it.size <= 40

test "a game goes the same way in any mix of capitals" (place: Place, strokes: Strokes) {
  keys = "aaahhhdursnpqytixc ?"
  var small = player_at(place), mixed = player_at(place)
  for stroke in strokes {
    key = "{Char(keys[stroke.key % keys.size])}"
    beats = if stroke.then_waits { 1 } else { 0 }
    _ = small.press(key)
    _ = mixed.press(if stroke.is_capital { key.upper_ascii() } else { key })
    expect small.wait(beats, 1s) == mixed.wait(beats, 1s)
    expect_alike(edit small, edit mixed)
  }
}

// Many of these end in a capital that the game takes.
const idle_sequences: List<Text> = [
  "\x1b[A", "\x1bOA",                          // Up
  "\x1bOH",                                    // Home, on some terminals
  "\x1bOP", "\x1bOQ", "\x1bOR", "\x1bOS",      // F1 to F4
  "\x1b[[A", "\x1b[[B", "\x1b[[C", "\x1b[[D",  // the same, on Linux's console
  "\x1ba", "\x1bA", "\x1bQ",                   // Alt with a letter
  "\x1b[200~AQ\x1b[201~",                      // a paste
]

test "other keys do nothing, wherever the player is" {
  symbols = List.filled_by(95, at => "{Char(u8(32 + at))}") + ["Á", "ſ"]
  place = each(Place.all)
  taken = match place {
    :playing => "ahdursnpqt ?"
    :planning | :edited => "ahdixcuqt ?"
    :asking => "yn"
    else => "ahdursnpq ?"
  }

  idle_keys = symbols.filter(symbol => not taken.contains(symbol.lower_ascii()))
  var player = player_at(place), untouched = player_at(place)

  // Home is one of the plan's keys, but there the cursor is already on the next beat.
  for keys in idle_keys + idle_sequences + [Text(home)] {
    _ = player.press(keys)
    expect_alike(edit player, edit untouched)
  }
}

test "level 1 can be won in a mix of capitals, and R, N and P work after it" {
  var player = after(1, "?\rAHHHaaHhHAA")
  ended = player.wait(14, 1s)
  expect ended.contains("Score 17 of 17") and ended.contains("★★★ Shift over: 17t delivered.")
  expect player.press("R").contains("Best 17   Score 0 of 17   Gate closes in 17")
  expect player.press("N").contains("Level 2: ")
  expect player.press("P").contains("Level 1: ")
}

test "A admits, D detours, U undoes that, and S goes to the safe sequence and back" {
  expect after(1, "A").screen().contains("● 3t▙")
  var player = Player.new(level: 4)
  expect player.press("AD").contains("Score -3 of 21   Gate closes in 17")
  undone = player.press("U")
  expect undone.contains("Score 0 of 21   Gate closes in 18")
  expect player.press("S").contains("The known safe sequence")
  expect player.press("S") == undone
}
