import ./player { down, end, escape, home, left, right, screen_after }

// Returns the help's words as the smallest screen shows them, without its border.
fn shown_help(keys: Str = "?") -> Text {
  lines = screen_after(keys).lines().filter(line => line.contains("│")).map(line => Text(line))
  lines.join(" ").replace("│", " ").words().map(word => Text(word)).join(" ")
}

fn shows(keys: Str, text: Str) -> Bool { screen_after(keys).contains(text) }

fn does_the_same(keys: Str, others: Str) -> Bool { screen_after(keys) == screen_after(others) }

// Everything that the help's first page says, in order, each with whether playing level 1 bears it
// out.
fn statements() -> List<(Text, Bool)> {
  roll_off = "h".repeat(14)
  [
    ("Wave trucks on before the gate closes.", shows("h".repeat(17) + "a", "5 left in line")),
    ("Each tonne scores a point once it's across,", shows("ahhha" + roll_off, "Score 7 of")),
    ("even if the gate has closed by then.", shows("h".repeat(16) + "a" + roll_off, "Score 3 of")),
    ("a Right admit the truck at the gate", shows("a", "● 3t▙") and does_the_same("a", right)),
    ("h Space hold it for a beat", shows("h", "3t▙ ●") and does_the_same("h", " ")),
    (
      "d Down send it on a detour, which costs 3 points",
      shows("d", "Score -3 of") and does_the_same("d", down),
    ),
    ("t plan several moves before you make them", shows("taha", "Plan           3t   .  4t")),
    ("u Left undo.", does_the_same("ahu", "a") and does_the_same("ah" + left, "a")),
    (
      "Or r to retry, n and p to change the level",
      does_the_same("ahr", "") and shows("nnp", "Level 2:"),
    ),
    ("s watch a safe sequence that solves the level", shows("s", "The known safe sequence")),
    (
      "Every decision moves each truck one cell.",
      shows("aa", "● 4t▙ 3t▙") and ["ah", "ad"].all(keys => shows(keys, "●     3t▙")),
    ),
    (
      "A gauge adds up the boxes on its curve: each is a truck's weight times the curve's number there.",
      shows("aa", " 8  12   6   8") and shows("aa", " 20 limit"),
    ),
    (
      "A hill strains it and a dip relieves it.",
      shows("ahhh", " 24 limit") and shows("ahhhhhhhhh", "-12 limit"),
    ),
    (
      "Past its limit, your shift ends.",
      shows("aaah", "Overload!") and does_the_same("aaah", "aaahh"),
    ),
    (
      "A truck marked !, as in 6!, is too heavy to cross this bridge alone.",
      shows("nda", "● 6!▙") and shows("nda" + roll_off, "Overload!"),
    ),
    (
      "While it's on a hill, keep a companion in the dip.",
      shows("nahhhha" + roll_off, "Score 10 of"),
    ),
    (
      "The table shows what each gauge will read, beat by beat, if you admit or hold now and nothing else enters.",
      shows("a", "If admit  A    20  34") and shows("aah", " 34 limit"),
    ),
    (
      "Right: how to plan",
      shows("?" + right, "opens the plan") and does_the_same("?" + right, "t?"),
    ),
    ("Press Enter to play (q quits)", does_the_same("?\r", "")),
  ]
}

// The same, for its second page.
fn planning_statements() -> List<(Text, Bool)> {
  on_last_beat = "t" + right.repeat(16) + "a" + home
  [
    (
      "t opens the plan, and t or Esc closes it.",
      shows("t", "Planning") and does_the_same("tt", "") and does_the_same("t" + escape, ""),
    ),
    ("Only Enter makes real moves.", does_the_same("tahdixct", "") and does_the_same("ta\r", "a")),
    (
      "Left Right move the cursor",
      does_the_same("t" + right + "a", "tha") and does_the_same("th" + left + "a", "ta"),
    ),
    (
      "Home End go to the next beat, or just past the last truck's move",
      does_the_same("thh" + home, "t") and does_the_same("tahahh" + end, "taha"),
    ),
    ("a h d write an admit, a hold or a detour, and step right", shows("tahd", " 3t   . d4t ")),
    (
      "i insert a hold, if the gate's last beat is a hold",
      does_the_same("ta" + home + "i", "tha" + home)
        and does_the_same(on_last_beat + "i", on_last_beat),
    ),
    (
      "x remove the move, so later ones come a beat sooner",
      does_the_same("tdha" + home + "x", "tha" + home),
    ),
    (
      "c turn the moves from the cursor on into holds",
      does_the_same("tada" + left + left + "c", "ta"),
    ),
    (
      "u take back the last edit, but never a real move",
      does_the_same("tadu", "ta") and does_the_same("tdtatu", "at"),
    ),
    (
      "Enter close the plan, and make the moves before the cursor",
      does_the_same("tada" + left + "\r", "ad"),
    ),
    (
      "In the Plan row, 4t is an admit, d4t a detour and . a hold.",
      shows("taah", " 3t  4t   . ") and shows("tad", " 3t d4t "),
    ),
    (
      "A move with no truck left is ?, and counts as a hold.",
      shows("tdddddd", " d3t   ? ") and shows("tdddddd", "scores -15 of"),
    ),
    (
      "× is after the gate has closed.",
      shows("h".repeat(16) + "t", "Plan            .   ×") and shows("h".repeat(17), "Shift over"),
    ),
    (
      "Under each move is what the gauges would read after it.",
      shows("taa", "A     6  20  34") and shows("aa", " 20 limit"),
    ),
    (
      "The bridge shows how things would stand just before the cursor's move.",
      shows("taaa" + left, "● 4t▙ 3t▙"),
    ),
    (
      "The line under the table judges the whole plan.",
      shows("taa" + home, "overloads gauge A in 4 beats"),
    ),
    (
      "Your real moves are written into the plan, and undo and retry keep it.",
      ["adrt", "aduut"].all(keys => does_the_same(keys, "tad" + home)),
    ),
    ("Left: how to play", does_the_same("t?" + left, "?")),
    ("Press Enter to play (q quits)", does_the_same("?" + right + "\r", "")),
  ]
}

test "the help says nothing but what the game does" {
  (keys, said) = each(("?", statements()), ("t?", planning_statements()))
  expect shown_help(keys) == said.map(((words, _)) => words).join(" ")
  expect said.filter(((_, is_true)) => not is_true).map(((words, _)) => words) == []
}

test "the help doesn't say that freight has to be across before the gate closes" {
  // This truck enters on the gate's last beat, and still scores.
  expect screen_after("h".repeat(16) + "a").contains("Score 0 of 17   Gate closed")
  expect screen_after("h".repeat(16) + "a" + "h".repeat(14)).contains("3t delivered")

  expect not shown_help().contains("across before the gate closes")
}
