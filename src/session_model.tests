// A plain model of a session, written from README.md and NOTES.md. It takes its levels from the
// game, and calls none of the game's other code. Every beat here counts from 0, at a shift's start.
import ./campaign { level_at }
import ./game { Move }
import ./model { Model }

data Edit { before: List<Move>, beat: Int }

// `past` has the shift as it was before each decision. `best` and `plans` go by a level's number,
// and a plan has a move for each beat until the gate closes.
pub data SessionModel {
  number: Int,
  shift: Model,
  past: List<Model> = [],
  best: Map<Int, Int> = Map(),
  plans: Map<Int, List<Move>> = Map(),
  edits: List<Edit> = [],
  is_planning: Bool = false,
  cursor: Int = 0,
}

pub fn SessionModel.new(number: Int) -> SessionModel {
  SessionModel { number, shift: Model.new(level_at(number)) }
}

pub fn SessionModel.plan(self) -> List<Move> {
  @plans.get(@number) else List.filled(@shift.level.shift.beats, Move.hold)
}

fn SessionModel.plan_with(self, beat: Int, move: Move) -> List<Move> {
  var plan = @plan()
  plan[beat] = move
  plan
}

pub fn SessionModel.make(edit self, move: Move) {
  if not @shift.allows(move) { return }
  if @shift.is_open() {
    @past.push(@shift)
    @plans[@number] = @plan_with(@shift.beat(), move)
    @edits = []
  }

  @shift.advance(move)
  if not @shift.allows(:hold) {
    @best[@number] = max(@best.get(@number) else @shift.score(), @shift.score())
  }
}

pub fn SessionModel.roll_out(edit self) {
  while not @shift.is_open() and @shift.allows(:hold) { @make(:hold) }
}

pub fn SessionModel.undo(edit self) {
  if @past.pop() is some(earlier) { @shift = earlier }
}

// Retries the level, or goes to another.
pub fn SessionModel.start(edit self, number: Int) {
  if number < 1 { return }
  @roll_out()
  if number != @number { @edits = [] }
  (@number, @shift, @past) = (number, Model.new(level_at(number)), [])
}

pub fn SessionModel.open_plan(edit self) {
  (@is_planning, @cursor) = (@shift.is_open(), @shift.beat())
}

pub fn SessionModel.close_plan(edit self) { @is_planning = false }

pub fn SessionModel.play_plan(edit self) {
  @close_plan()
  while @shift.is_open() and @shift.beat() < @cursor { @make(@plan()[@shift.beat()]) }
}

// A key that leaves the plan open.
pub type Stroke =
  | admit
  | hold
  | detour
  | insert
  | remove
  | clear
  | left
  | right
  | home
  | end
  | undo
  | ignored

pub fn SessionModel.press(edit self, stroke: Stroke) {
  (plan, at) = (@plan(), @cursor)
  match stroke {
    :left => if at > @shift.beat() { @cursor -= 1 }
    :right => if at < plan.size + @shift.deck.size - 2 { @cursor += 1 }
    :home => @cursor = @shift.beat()
    :end => @cursor = @past_last_truck()
    :undo => if @edits.pop() is some(last) {
      @plans[@number] = last.before
      @cursor = last.beat
    }
    :ignored => {}
    _ if at >= plan.size => {}  // The gate has closed by then.
    :admit => @write(:admit)
    :hold => @write(:hold)
    :detour => @write(:detour)
    :insert => if @past_last_truck() < plan.size {
      @change_plan(copy plan[..at] + [Move.hold] + plan[at..plan.size - 1])
    }
    :remove => @change_plan(copy plan[..at] + plan[at + 1..] + [Move.hold])
    :clear => @change_plan(copy plan[..at] + List.filled(plan.size - at, Move.hold))
  }
}

fn SessionModel.write(edit self, move: Move) {
  @change_plan(@plan_with(@cursor, move))
  @cursor += 1
}

fn SessionModel.change_plan(edit self, plan: [Move]) {
  if plan != @plan() { @edits.push(Edit { before: @plan(), beat: @cursor }) }
  @plans[@number] = plan
}

// Returns the beat after the last move ahead that takes a truck, or the next beat if none does.
fn SessionModel.past_last_truck(self) -> Int {
  var past = @shift.beat(), trucks = @shift.line.size
  for beat, move in @plan() {
    if beat >= @shift.beat() and move is not :hold and trucks > 0 {
      (past, trucks) = (beat + 1, trucks - 1)
    }
  }

  past
}
