// The line that tells the player how things stand.
import extra/tui { Run, Style }
import ./bridge { within_limits }
import ./demo { Demo }
import ./game { Game }
import ./layout { gauge_letter }
import ./level { Level }
import ./plan { Plan }
import ./plan_outcome
import ./preview

pub fn line(level: Level, game: Game) -> Run {
  // Until the shift is over, the status is a warning just if holding leads to an overload.
  claim if game.allows(:hold) {
    is_warning(result) == any beat: Int {
      beat > game.beat and not within_limits(game.shift.bridge, game.admitted, beat)
    }
  }

  match game.phase() {
    :open => warning(game, " if nothing else enters!") else Run { text: level.tip }
    :clearing => warning(game, "! Enter skips the wait.")
      else Run { text: "The last trucks are rolling across. Enter skips the wait." }
    :finished => Run { text: outcome(level, game), style: Style { color: :green, bold: true } }
    :overloaded => Run { text: overload(level, game), style: Style { color: :red, bold: true } }
  }
}

// Of the statuses that `line` gives, only a warning is yellow. Its claim goes by that and not by
// the words, since a level's tip could be any text, even a warning's. The words are tested instead.
spec fn is_warning(status: Run) -> Bool { status.style.color is :yellow }

pub fn demo_line(demo: Demo) -> Run {
  progress = match demo.game.phase() {
    :open => "next it will {demo.next_move()}."
    :clearing => "the last trucks are rolling across."
    :finished | :overloaded => "it scored {demo.game.score()}."
  }

  Run { text: "The known safe sequence: {progress}", style: Style { color: :cyan, bold: true } }
}

pub fn plan_line(level: Level, game: Game, plan: Plan) -> Run {
  ended = plan_outcome.ending(game, plan)
  scores = "and scores {ended.score()} of {level.target}."
  index = passed_gauge(ended) else return Run {
    text: "The plan is safe, {scores}",
    style: Style { color: :green, bold: true },
  }

  when = (ended.beat - game.beat).with_noun("beat", "beats")
  reading = ended.reading(game.shift.bridge.gauges[index])
  text = "The plan overloads gauge {gauge_letter(index)} in {when}, at {reading}, {scores}"
  Run { text, style: Style { color: :yellow, bold: true } }
}

// Returns the index of the first gauge that's over its limit.
fn passed_gauge(game: Game) -> Size? {
  game.shift.bridge.gauges.find_where(gauge => gauge.is_passed_by(game.reading(gauge)))
}

fn warning(game: Game, ending: Str) -> Run? {
  danger = try preview.first_danger(game)
  when = danger.beats.with_noun("beat", "beats")
  text = "Gauge {gauge_letter(danger.gauge)} will pass its limit in {when}{ending}"
  Run { text, style: Style { color: :yellow, bold: true } }
}

fn stars(level: Level, game: Game) -> Text {
  earned = level.stars(game.score())
  "★".repeat(earned) + "☆".repeat(3 - earned)
}

fn outcome(level: Level, game: Game) -> Text {
  var text = "{stars(level, game)} Shift over: {game.delivered()}t delivered"
  if not game.detoured.is_empty() { text.add(", {game.detoured.size} detoured") }
  if not game.waiting.is_empty() { text.add(", {game.waiting.size} left in line") }
  text + "."
}

fn overload(level: Level, game: Game) -> Text {
  gauges = game.shift.bridge.gauges
  index = passed_gauge(game) else panic("an overloaded game has a gauge that's over its limit")
  strain = "Gauge {gauge_letter(index)} read {game.reading(gauges[index])}"
  "{stars(level, game)} Overload! {strain}, over its limit of {gauges[index].limit}."
}
