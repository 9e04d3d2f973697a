// These tests run the real main on a fake terminal. Time is simulated, so waiting takes no time.
import sockets { FakeSignals }
import system { FakeEnv, FakeLog, FakeStdin, FakeStdout }
import unix { FakeTerminal }
import extra/tui
import ./player { Player, quit_question }

with Env = FakeEnv.new(),
  Log = FakeLog.new(),
  Signals = FakeSignals.new(),
  Stdin = FakeStdin { input: [], stays_open: true },
  Stdout, Console = FakeStdout.new(),
  Terminal = FakeTerminal.new()

test "q and y quit, and the terminal is put back" {
  // If the q were lost, the program would rightly keep running.
  run_as_written()
  Stdin.after(1s, "\ra")
  Stdin.after(2s, "qy")
  expect main() == 0 and Terminal.mode is :normal
  expect Stdout.out.contains("Press Enter to play") and Stdout.out.contains("First shift")
}

test "Q quits with status 0 from a game, the help, the safe sequence and a small terminal" {
  run_as_written()
  (keys, columns, rows) =
    each(("\rAQY", 80, 24), ("\rQ", 80, 24), ("Q", 80, 24), ("\rSQ", 80, 24), ("Q", 40, 10))
  (Terminal.columns, Terminal.rows) = (columns, rows)
  Stdin.after(1s, keys)
  Stdin.after(2s, "\x03")  // If Q is ignored, this ends the test.
  expect main() == 0 and Terminal.mode is :normal
}

test "q exits at once if no key changed the plan, and asks if an edit was taken back" {
  run_as_written()
  (keys, asks) = each(("thixcu", false), ("tdut", true))
  Stdin.after(1s, "\r{keys}q")
  Stdin.after(2s, "\x03")
  expect main() == (if asks { 130 } else { 0 })
  expect last_frame().text().contains(quit_question) == asks
}

test "Ctrl-C quits at once, and isn't a success" {
  run_as_written()
  Stdin.after(1s, each("", "\ra", "\raq") + "\x03")
  expect main() == 130
}

test "the terminal is put back after SIGTERM" {
  run_as_written()  // If the signal were lost, the program would rightly keep running.
  Signals.after(1s, :term)
  _ = main()
  expect Terminal.mode is :normal and Signals.exit_signal == :term
}

test "it says so if there's no terminal" {
  Terminal.attached = false
  expect main() == 1 and Log.lines.any(line => line.contains("can't use the terminal"))
}

test "--level chooses where to start" {
  run_as_written()
  Env.arguments = ["--level", "8"]
  Stdin.after(1s, "q")
  expect main() == 0 and Stdout.out.contains("The viaduct")
}

test "a level that doesn't exist is refused" {
  Env.arguments = ["--level", each("0", "-1", "x", "9223372036854775808")]
  expect main() == 2 and Terminal.mode is :normal
}

// Returns what the program last drew, before it gave the terminal back.
fn last_frame() -> tui.Frame {
  (drawn, _) = Stdout.out.cut_bytes("\x1b[?1049l")
  var screen = tui.Pane.new(80, 24, 0)
  _ = screen.push(drawn)
  screen.frame(0)
}

test "keys that arrive together skip the wait, or count the shift that they leave" {
  run_as_written()
  (keys, shown) = each(
    ("", "Enter skips the wait."),
    ("?\r", "Enter skips the wait."),
    ("\r", "Best 17   Score 17 of 17"),
    ("np", "Best 17   Score 0 of 17"),
  )

  Stdin.after(1s, "\rahhhaahhhaa" + keys)
  Stdin.after(1100ms, "\x03")  // After a q, the last frame would be its question.
  expect main() == 130 and last_frame().text().contains(shown)
}

test "the plan reads the same in capitals with no color, and its cursor and overloads stand out" {
  run_as_written()
  Env.vars["TERM"] = "xterm-256color"
  Env.vars["NO_COLOR"] = "1"
  Env.arguments = ["--level", "2"]
  Stdin.after(1s, "TAHHA")
  Stdin.after(2s, "\x03")
  expect main() == 130

  var player = Player.new(level: 2)
  frame = last_frame()
  expect frame.text() == player.press("tahha")
  expect frame.runs().all(row => row.all(run => run.style.color is :usual))

  ruler = player.grid().find_row("Beats ahead") else panic("there's no table")
  inverted = frame.runs()[ruler..ruler + 3].map(row => {
    row.filter(run => run.style.reverse).map(run => Text(run.text.trim())).join(" ")
  })

  expect inverted == ["5", ".", "44 48 52 56"]
}

test "level 2 shows which trucks are too heavy, with color or without" {
  run_as_written()
  has_color = each(false, true)
  Env.vars["TERM"] = "xterm-256color"
  if not has_color { Env.vars["NO_COLOR"] = "1" }
  Env.arguments = ["--level", "2"]
  Stdin.after(1s, "q")
  expect main() == 0

  frame = last_frame()
  runs = frame.runs().flat_map(row => row)
  expect runs.any(run => run.style.color is not :usual) == has_color
  expect frame.text().contains("Next in line   4t 6! 3t 7! 2t 3t 6!")
  expect frame.text().contains("3t▙ 6!▙ 4t▙ ●")

  purple = runs.filter(run => run.style.color is :magenta).map(run => Text(run.text.trim()))
  expect purple.join(" ") == if has_color { "6! 7! 6! 6! ▙" } else { "" }
}
