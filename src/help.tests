import ./player { Player }

// Returns the help's words as the smallest screen shows them, without its border.
fn shown_help() -> Text {
  var player = Player.new()
  lines = player.press("?").lines().filter(line => line.contains("│")).map(line => Text(line))
  lines.join(" ").replace("│", " ").words().map(word => Text(word)).join(" ")
}

fn screen_after(keys: Str) -> Text {
  var player = Player.new()
  player.press(keys)
}

fn shows(keys: Str, text: Str) -> Bool { screen_after(keys).contains(text) }

fn does_the_same(keys: Str, others: Str) -> Bool { screen_after(keys) == screen_after(others) }

// Everything that the help says, in order, each with whether playing level 1 bears it out.
fn statements() -> List<(Text, Bool)> {
  roll_off = "h".repeat(14)
  [
    ("Wave trucks on before the gate closes.", shows("h".repeat(17) + "a", "5 left in line")),
    ("Each tonne scores a point once it's across,", shows("ahhha" + roll_off, "Score 7 of")),
    ("even if the gate has closed by then.", shows("h".repeat(16) + "a" + roll_off, "Score 3 of")),
    ("a Right admit the truck at the gate", shows("a", "● 3t▙") and does_the_same("a", "\x1b[C")),
    ("h Space hold it for a beat", shows("h", "3t▙ ●") and does_the_same("h", " ")),
    (
      "d Down send it on a detour, which costs 3 points",
      shows("d", "Score -3 of") and does_the_same("d", "\x1b[B"),
    ),
    ("u Left undo.", does_the_same("ahu", "a") and does_the_same("ah\x1b[D", "a")),
    (
      "Or r to retry, n and p to change the level",
      does_the_same("ahr", "") and shows("nnp", "Level 2:"),
    ),
    ("s watch a safe sequence that solves the level", shows("s", "The known safe sequence")),
    (
      "Every decision moves each truck one cell.",
      shows("aa", "● 4t▙ 3t▙") and ["ah", "ad"].all(keys => shows(keys, "●     3t▙")),
    ),
    (
      "A gauge adds up the boxes on its curve: each is a truck's weight times the curve's number there.",
      shows("aa", " 8  12   6   8") and shows("aa", " 20 limit"),
    ),
    (
      "A hill strains it and a dip relieves it.",
      shows("ahhh", " 24 limit") and shows("ahhhhhhhhh", "-12 limit"),
    ),
    (
      "Past its limit, your shift ends.",
      shows("aaah", "Overload!") and does_the_same("aaah", "aaahh"),
    ),
    (
      "A truck marked !, as in 6!, is too heavy to cross this bridge alone.",
      shows("nda", "● 6!▙") and shows("nda" + roll_off, "Overload!"),
    ),
    (
      "While it's on a hill, keep a companion in the dip.",
      shows("nahhhha" + roll_off, "Score 10 of"),
    ),
    (
      "The table shows what each gauge will read, beat by beat, if you admit or hold now and nothing else enters.",
      shows("a", "If admit  A    20  34") and shows("aah", " 34 limit"),
    ),
    ("Press Enter to play (q quits)", does_the_same("?\r", "")),
  ]
}

test "the help says nothing but what the game does" {
  said = statements()
  expect shown_help() == said.map(((words, _)) => words).join(" ")
  expect said.filter(((_, is_true)) => not is_true).map(((words, _)) => words) == []
}

test "the help doesn't say that freight has to be across before the gate closes" {
  // This truck enters on the gate's last beat, and still scores.
  expect screen_after("h".repeat(16) + "a").contains("Score 0 of 17   Gate closed")
  expect screen_after("h".repeat(16) + "a" + "h".repeat(14)).contains("3t delivered")

  expect not shown_help().contains("across before the gate closes")
}
