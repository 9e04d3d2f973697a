// Checks what each level's tip tells the player.
import ./campaign { level_at }
import ./game { Move }
import ./model { Model }

test "level 21 doesn't promise companions for a truck that nothing can save" {
  level = level_at(21)
  expect level.shift.queue[..2] == [4, 9]

  // However the 9t truck is sent on, and whatever follows it, it overloads the first span.
  var model = Model.new(level)
  model.advance(each(Move.admit, :detour))
  for _ in 0..each(0..=14) { model.advance(:hold) }
  model.advance(:admit)
  for _ in 0..3 { model.advance(each(Move.all)) }
  expect model.passed_gauge() == 0

  expect not level.tip.contains("companions are somewhere in the line")
}
