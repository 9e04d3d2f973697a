import ./player { Player }

// Returns the help's words as the smallest screen shows them, without its border.
fn shown_help() -> Text {
  var player = Player.new()
  lines = player.press("?").lines().filter(line => line.contains("│")).map(line => Text(line))
  lines.join(" ").replace("│", " ").words().map(word => Text(word)).join(" ")
}

fn screen_after(keys: Str) -> Text {
  var player = Player.new()
  player.press(keys)
}

test "the help doesn't say that freight has to be across before the gate closes" {
  // This truck enters on the gate's last beat, and still scores.
  expect screen_after("h".repeat(16) + "a").contains("Score 0 of 17   Gate closed")
  expect screen_after("h".repeat(16) + "a" + "h".repeat(14)).contains("3t delivered")

  expect not shown_help().contains("across before the gate closes")
}
