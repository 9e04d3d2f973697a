// Checks that a player who sees no colors is told all that any other is.
import ./board { expect_scene, expect_status }
import ./campaign { LevelNumber, level_at }
import ./model { Model }
import ./player { Player }

test "a truck that only reaches a limit has no mark" {
  var player = Player.new(level: 4)
  expect player.screen().contains("Next in line   2t 9! 4t 6! 5t 7!")

  // The 5t truck is alone, at the top of the hill.
  screen = player.press("ddddahhh")
  expect screen.contains("5t▙") and screen.contains(" 40 limit 40")
}

test "a truck keeps its mark on the deck, and a stronger bridge marks fewer" {
  var player = Player.new(level: 8)
  expect player.press("ahhaha").contains("● 4t▙     7!▙         3t▙")
  expect player.screen().contains("Next in line   2t 3t 8! 4t 5t 9! 6t 3t")
}

test "the longest line fits, and its whole tip shows" {
  var player = Player.new(level: 103)
  expect player.screen().contains("5t 7! 3t 5t 2t 7! 3t 4t 4t 8! 2t 4t 5t 8! 5t 3t 2t 9! 7! 2t 5t")
  expect player.status() == level_at(103).tip
}

const color_words =
  ascii_words("color colour purple magenta violet pink red orange yellow green blue cyan gray grey")

fn ascii_words(text: Str) -> List<Text> {
  others = ascii_set_where(c => c is not 'a'..='z')
  text.lower_ascii().split_in(others).filter(word => not word.is_empty()).map(word => Text(word))
}

// The keys lead to the tip, the help, the plan, the safe sequence, and a warning or the end of a
// shift.
fn colors_named(number: LevelNumber) -> List<Text> {
  var player = Player.new(level: number)
  screens = ["", "?", "?t", "?", "?ts", "saa", "h".repeat(200), "r" + "d".repeat(21)].map(
    keys => player.press(keys)
  )
  ascii_words(screens.join(" ")).filter(word => color_words.has(word))
}

test "no screen of the first levels names a color" { expect colors_named(each(1..=12)) == [] }

test "no screen of any level names a color" (number: LevelNumber) {
  expect colors_named(number) == []
}

test "any level's whole line shows, with its marks, and so does its tip" (number: LevelNumber) {
  var player = Player.new(level: number)
  model = Model.new(level_at(number))
  expect_scene(player.grid(), model)
  expect_status(player.grid(), model)
}
