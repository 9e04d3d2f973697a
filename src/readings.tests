// Checks that every reading is shown whole, and apart from its neighbors, however long it is.
import ./plan_board { table_row }
import ./player { Player }

test "a reading of -100 in the preview is apart from its neighbors, and under its beat" {
  var player = Player.new(level: 8)
  _ = player.press("ahdaaahahhdhaa")
  (beats, readings) = (table_row(player.grid(), 0), table_row(player.grid(), 2))
  expect readings.map(word => word.text).join(" ")
    == "-56 -100 -66 22 110 126 61 -27 -69 -56 -22 13 29 21 6 0"
  expect beats.map(word => word.text) == List.filled_by(16, at => "{at + 1}")
  expect readings.map(word => word.column) == beats.map(word => word.column)
}

test "a reading of -102 on a meter is apart from its limit" {
  var player = Player.new(level: 17)
  expect player.press("taaaaaa").contains(" -102 limit 44")
}
