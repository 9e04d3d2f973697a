// Checks which keys the game takes, wherever the player is.
import ./player { Player }

test "A admits a truck, and then Q quits" {
  var player = Player.new()
  expect player.press("A").contains("● 3t▙")
  _ = player.press("Q")
  expect player.session.has_quit()
}
