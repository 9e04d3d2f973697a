// Checks when q asks before it quits, and that being asked changes nothing.
import ./places { Place, player_at }
import ./player { Player, after, end, escape, home, left, quit_question, right }

fn Player.is_asking(edit self) -> Bool {
  @screen().contains(quit_question) and not @terminal.has_quit()
}

test "q quits at once until a move is made or a plan is changed" {
  looking = "t" + right + end + home
  var player = after(1, each("", "?", "s", "t", "t?", "nnp", "ur\r", looking, "thixcu", "t\r"))
  _ = player.wait(each(0, 30), 1s)
  expect not player.press("q").contains(quit_question) and player.terminal.has_quit()
}

test "from then on it asks, on any level and even after an undo, and y quits" {
  work = each("a", "h", "d", "au", "ar", "tat", "tdut", "th\r")
  var player = after(1, work + each("", "n", "np") + each("", "t", "?", "t?", "s") + "q")
  expect player.is_asking()
  _ = player.press("y")
  expect player.terminal.has_quit()
}

test "q and y quit from every place, and so do their capitals" {
  var player = player_at(each(Place.all))
  _ = player.press(each("qy", "QY"))
  expect player.terminal.has_quit()
}

test "other keys don't answer, and n doesn't change the level too" {
  var player = after(1, "ahq")
  _ = player.press("aqr\r \t" + left + right)
  expect player.is_asking()
  screen = player.press("n")
  expect screen.contains("Level 1: ") and screen.contains(" 12 limit 40")
  expect screen.contains("Gate closes in 15")
  _ = player.press("QY")
  expect player.terminal.has_quit()
}

test "the last trucks wait for the answer, and then roll on" {
  var player = after(1, "ahhhaahhhaa")
  before = player.screen()
  _ = player.press("q")
  _ = player.wait(50, 100ms)
  _ = player.press(escape)
  expect player.screen() == before and before.count("▙") == 5 and before.contains("rolling")
  expect player.wait(1, 160ms) != before and player.press("\r").contains("Best 17 ")
  expect player.press("nq").contains(quit_question)
}

test "the safe sequence waits for the answer, and then goes on unless it was paused" {
  is_paused = each(false, true)
  var player = after(1, if is_paused { "as " } else { "as" })
  before = player.wait(2, 600ms)
  _ = player.press("q")
  _ = player.wait(5, 1s)
  _ = player.press(each("n", escape))
  expect player.screen() == before and (player.wait(1, 600ms) == before) == is_paused
}

test "in a terminal that's too small, q quits at once" {
  var player = after(1, each("", "a", "aq"))
  player.terminal.resize(each((79, 24), (80, 23), (1, 1), (0, 0)))
  _ = player.screen()
  _ = player.press(each("q", "aq"))
  expect player.terminal.has_quit()
}

test "the question takes no answer unseen, and is still there when there's room again" {
  var player = after(1, "aq")
  player.terminal.resize((79, 24))
  _ = player.screen()
  _ = player.press(each("y", "n"))
  player.terminal.resize((80, 24))
  expect player.is_asking()
}

type Choices = List<u8> where it.size <= 30

fn keys_from(choices: Choices, keys: Str) -> Text {
  choices.map(choice => "{Char(keys[choice % keys.size])}").join("")
}

test "going back is to just where the player was" (
  earlier: Choices,
  meanwhile: Choices,
  with_escape: Bool,
) {
  var player = after(1, "a" + keys_from(earlier, "aahhhdttursnpixc ?\r"))
  (grid, app) = (player.grid(), copy player.app)
  _ = player.press("q" + keys_from(meanwhile, "ahdturspixcq ?\r"))
  _ = player.wait(3, 1s)
  expect player.is_asking()
  _ = player.press(if with_escape { escape } else { "n" })
  expect player.grid() == grid and player.app == app
}
