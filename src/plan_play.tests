// Mixes planning with play, and checks the whole screen against the model after every key.
import ./board { letters }
import ./campaign { level_at }
import ./game { Move }
import ./model { Model }
import ./plan_board { expect_plan, under_cursor }
import ./play { Action, Edit, StartingLevel, Visit }
import ./player { Player, after, end, home, left, right, solution_keys }

table Stroke | keys: Str {
  admit      | "a"
  hold       | "h"
  detour     | "d"
  insert     | "i"
  remove     | "x"
  clear      | "c"
  left       | left
  right      | right
  home       | home
  end        | end
  undo       | "u"
  ignored    | "rsnp"
}

// A plain model of the open plan. `moves` runs from the next beat, on which `cursor` is 1.
data Draft { moves: List<Move>, trucks: Int, last_beat: Int, cursor: Int = 1 }

fn Draft.of(visit: Visit) -> Draft {
  model = visit.model
  Draft {
    moves: List.filled_by(
      model.beats_left,
      at => visit.plans.get((visit.number, model.beats_left - at)) else :hold,
    ),
    trucks: model.line.size,
    last_beat: model.beats_left + model.deck.size - 1,
  }
}

// Returns the last beat whose move takes a truck, or 0.
fn Draft.last_truck(self) -> Int {
  beats = List.filled_by(@moves.size, at => at + 1).filter(beat => @moves[beat - 1] is not :hold)
  beats.first_items(@trucks).last() else 0
}

fn Draft.write(edit self, move: Move) {
  @moves[@cursor - 1] = move
  @cursor += 1
}

fn Draft.press(edit self, stroke: Stroke) {
  (at, size) = (@cursor - 1, @moves.size)
  if at >= size and stroke is not :left | :right | :home | :end { return }
  match stroke {
    :admit => @write(:admit)
    :hold => @write(:hold)
    :detour => @write(:detour)
    :insert => if @last_truck() != size {
      @moves = copy @moves[..at] + [Move.hold] + @moves[at..size - 1]
    }
    :remove => @moves = copy @moves[..at] + @moves[at + 1..] + [Move.hold]
    :clear => @moves = copy @moves[..at] + List.filled(size - at, Move.hold)
    :left => if @cursor > 1 { @cursor -= 1 }
    :right => if @cursor < @last_beat { @cursor += 1 }
    :home => @cursor = 1
    :end => @cursor = @last_truck() + 1
    :undo | :ignored => {}
  }
}

// Keeps the visit's plan and its edits up to date with the draft.
fn press(edit visit: Visit, edit draft: Draft, stroke: Stroke) {
  beats_left = visit.model.beats_left
  if stroke is :undo and visit.edits.pop() is some(last) {
    visit.plans = last.plans
    draft = Draft { ..Draft.of(visit), cursor: beats_left - last.beats_left + 1 }
  }

  before = copy draft
  draft.press(stroke)
  if draft.moves == before.moves { return }
  visit.edits.push(Edit { plans: visit.plans, beats_left: beats_left - before.cursor + 1 })
  for at, move in draft.moves { visit.plans[(visit.number, beats_left - at)] = move }
}

// A key is repeated, so that random plans reach the gate's last beat and the end of the line.
type Repeats = Int where 1 <= it <= 20
type Strokes = List<(Stroke, Repeats)> where it.size <= 8
data Turn { action: Action, strokes: Strokes, enters: Bool }
type Turns = List<Turn> where it.size <= 5

fn plan(edit visit: Visit, edit player: Player, strokes: [(Stroke, Repeats)], enters: Bool) {
  var draft = Draft.of(visit)
  _ = player.press("t")
  expect_plan(player.grid(), visit.model, draft.moves, draft.cursor)
  for (stroke, repeats) in strokes {
    for _ in 0..repeats { press(edit visit, edit draft, stroke) }
    _ = player.press(stroke.keys.repeat(repeats))
    expect_plan(player.grid(), visit.model, draft.moves, draft.cursor)
  }

  _ = player.press(if enters { "\r" } else { "t" })
  for move in draft.moves.first_items(if enters { draft.cursor - 1 } else { 0 }) {
    if visit.model.is_open() { visit.make(move) }
  }
}

test "any mix of planning and play agrees with the model" (start: StartingLevel, turns: Turns) {
  var player = Player.new(level: start)
  var visit = Visit { number: start, model: Model.new(level_at(start)) }
  for turn in turns {
    visit.act(edit player, turn.action)
    if visit.model.is_open() {
      plan(edit visit, edit player, turn.strokes, turn.enters)
    } else {
      _ = player.press("t")
    }

    visit.expect_shown(edit player)
  }
}

type Actions = List<Action> where it.size <= 3

test "whatever comes between, the plan and its undo agree with the model" (
  start: StartingLevel,
  strokes: Strokes,
  between: Actions,
) {
  var player = Player.new(level: start)
  var visit = Visit { number: start, model: Model.new(level_at(start)) }
  for action in [Action.move(:admit), :move(:hold)] { visit.act(edit player, action) }
  plan(edit visit, edit player, [(Stroke.detour, Repeats(2))] + strokes, enters: false)
  for action in between { visit.act(edit player, action) }
  while visit.number != start {
    visit.act(edit player, if visit.number < start { :next_level } else { :previous_level })
  }

  if not visit.model.is_open() { visit.act(edit player, :retry) }
  plan(edit visit, edit player, [(:undo, 1), (:undo, 2), (:undo, 20), (:undo, 20)], enters: false)
  visit.expect_shown(edit player)
}

// The tests below need no model. They start with a level's safe sequence in the plan, and this many
// of its moves made.
fn planner(number: Int, made: Int, strokes: Strokes) -> Player {
  keys = solution_keys(number)
  var player = after(number, copy keys + "r" + keys[..made % keys.size] + "t")
  for (stroke, repeats) in strokes { _ = player.press(stroke.keys.repeat(1 + repeats % 3)) }
  player
}

test "planning changes nothing in the game" (number: StartingLevel, made: u8, strokes: Strokes) {
  var player = planner(number, made, strokes), other = planner(number, made, [])
  _ = player.wait(20, 1s)
  for keys in ["t", "u", "u"] { expect player.press(keys) == other.press(keys) }
}

test "what the screen promises comes true" (number: StartingLevel, made: u8, strokes: Strokes) {
  var by_enter = planner(number, made, strokes), by_hand = planner(number, made, strokes)
  (start, verdict) = (copy by_hand.app.game, by_hand.status())
  gauges = start.shift.bridge.gauges
  _ = by_hand.press("t")
  _ = by_enter.press(home)
  while not by_hand.app.game.is_over() {
    grid = by_enter.grid()
    column = List.filled_by(1 + gauges.size, row => under_cursor(grid, 1 + row).text)
    key = if column[0].starts_with("d") {
      "d"
    } else if column[0].bytes[0].is_digit() {
      "a"
    } else {
      "h"
    }

    screen = by_hand.press(key)
    is_past_table = by_hand.app.game.beat == start.shift.beats + start.shift.bridge.length
    for index, gauge in gauges {
      reading = if is_past_table { "0" } else { column[1 + index] }
      expect screen.contains(" {reading} limit {gauge.limit}")
    }

    _ = by_enter.press(right)
  }

  ended = by_hand.app.game
  expect verdict.ends_with(", and scores {ended.score()} of {by_hand.app.level.target}.")
  if gauges.find_where(gauge => ended.reading(gauge) > gauge.limit) is some(index) {
    expect verdict.contains("overloads gauge {letters[index]} in {ended.beat - start.beat} beat")
    expect verdict.contains(", at {ended.reading(gauges[index])},")
  } else {
    expect verdict.starts_with("The plan is safe")
  }

  _ = by_enter.press("\r")
  expect by_enter.wait(17, 160ms) == by_hand.screen()
}
