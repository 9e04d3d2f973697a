// Checks what each level's tip tells the player against the level itself.
import ./campaign { LevelNumber, level_at }
import ./game { Move }
import ./level { Level }
import ./model { Model }

// A tip that isn't listed here fails, so a new one has to come with its check.
fn tip_is_true(level: Level) -> Bool {
  start = Model.new(level)
  gauges = start.gauges()
  match level.tip[..] {
    "Each is light enough alone. Hold while the admit preview shows an overload." =>
      marked_trucks(start).is_empty() and score_by_preview(level) == level.target
    "6t is too much alone. Admit it as the truck ahead nears the dip in the curve." => {
      dip = gauges[0].line.find_where(influence => influence < 0) else return false
      deck = before_admitting(level, 6)[0].deck
      start.is_too_heavy(6) and deck[dip - 3..dip].any(weight => weight > 0)
    }
    "Admit 6t despite the preview, then send the next trucks after it to save it." =>
      not admit_looks_safe(before_admitting(level, 6)[0])
    "No companion here can balance 9t. Pay for its detour, and save the rest." => {
      // On the first hill, only the trucks ahead can be in the dip.
      ahead = start.line[..start.line.find(9) else return false].sum()
      line = gauges[0].line.sorted()
      9 * line[line.size - 1] + ahead * line[0] > gauges[0].limit
        and level.target == start.line.sum() - 9 - 3
    }
    "A heavy truck now needs one friend ahead of it and another behind." => gauges.size == 2
      and marked_trucks(start).all(weight => {
        gauges.all(gauge => gauge.line.any(influence => weight * influence > gauge.limit))
      })
    "The middle span is the weakest, but the spans on both sides can lift it." => [0, 2].all(
      side => {
        gauges[1].limit < gauges[side].limit and gauges[1].line[gauges[side].cell] < 0
      }
    )
    "Both spans beside a pier strain it, so a close friend can be a burden too." =>
      gauges[0].line[..level.shift.bridge.spans[..2].sum()].all(influence => influence > 0)
    "With the right escort, even 9t can cross." => not before_admitting(level, 9).is_empty()
    "Trucks marked ! can't cross alone. Their companions are somewhere in the line." =>
      marked_detours(level) == 0
    "Trucks marked ! can't cross alone. One of them may have to take the detour." =>
      marked_detours(level) == 1
    else => false
  }
}

fn marked_trucks(model: Model) -> List<Int> {
  model.line.filter(weight => model.is_too_heavy(weight))
}

// Returns the model as it is each time that the level's safe sequence is about to make this move.
fn before_each(level: Level, wanted: Move) -> List<Model> {
  var model = Model.new(level), found = List<Model>()
  for move in level.solution {
    if move == wanted { found.push(model) }
    model.advance(move)
  }

  found
}

fn before_admitting(level: Level, weight: Int) -> List<Model> {
  before_each(level, :admit).filter(model => model.line[0] == weight)
}

fn marked_detours(level: Level) -> Int {
  before_each(level, :detour).count(model => model.is_too_heavy(model.line[0]))
}

fn admit_looks_safe(model: Model) -> Bool {
  model.ahead(:admit).all(later => later.passed_gauge() is none)
}

// Plays a shift by admitting each truck as soon as the preview shows no overload.
fn score_by_preview(level: Level) -> Int {
  var model = Model.new(level)
  while model.allows(:hold) {
    model.advance(if model.is_open() and admit_looks_safe(model) { :admit } else { :hold })
  }

  model.score()
}

test "the tip is true of each of the first levels" { expect tip_is_true(level_at(each(1..=40))) }

test "the tip is true of any level" (number: LevelNumber) { expect tip_is_true(level_at(number)) }

test "level 21 doesn't promise companions for a truck that nothing can save" {
  level = level_at(21)
  expect level.shift.queue[..2] == [4, 9]

  // However the 9t truck is sent on, and whatever follows it, it overloads the first span.
  var model = Model.new(level)
  model.advance(each(Move.admit, :detour))
  for _ in 0..each(0..=14) { model.advance(:hold) }
  model.advance(:admit)
  for _ in 0..3 { model.advance(each(Move.all)) }
  expect model.passed_gauge() == 0

  expect not level.tip.contains("companions are somewhere in the line")
}
