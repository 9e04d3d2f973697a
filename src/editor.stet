// A plan as the player works on it: its cursor, what each of its keys does, and their undo.
import ./game { Game, Move }
import ./plan { Plan }
import ./plan_outcome

pub type Command = left | right | home | end | write(Move) | insert | remove | clear

// `beat` counts from the start of the shift, since the game can be undone or retried before the
// edit is.
data Edit { before: Plan, beat: Size }

// There's a `cursor` while the plan is open. It counts the beats ahead, and is 0 on the next one.
pub type Editor {
  pub readonly plan: Plan,
  pub readonly cursor: Size? = none,
  edits: List<Edit> = [],  // since the last real decision
}
  claim every step in @edits { step.before.moves.size == @plan.moves.size }

pub fn Editor.new(take plan: Plan) -> Editor { Editor { plan } }

pub fn Editor.open(edit self) { @cursor = 0 }

pub fn Editor.close(edit self) { @cursor = none }

// Writes a real decision into the plan. No edit from before it can be taken back.
pub fn Editor.record(edit self, beat: Size, move: Move) {
  @plan.write(beat, move)
  @edits.clear()
}

// Returns whether the command changed the plan, and so was an edit.
pub fn Editor.apply(edit self, game: Game, command: Command) -> Bool {
  cursor = @cursor else return false
  before = copy @plan
  @cursor = carry_out(edit @plan, game, cursor, command)
  if @plan == before { return false }
  @edits.push(Edit { before, beat: game.beat + cursor })
  true
}

// Takes back the last edit, and puts the cursor where that was done.
pub fn Editor.undo(edit self, game: Game) {
  if @cursor is none { return }
  last = @edits.pop() else return
  @plan = last.before
  @cursor = last.beat - game.beat
}

// Returns where the cursor goes.
fn carry_out(edit plan: Plan, game: Game, cursor: Size, command: Command) -> Size {
  beat = game.beat + cursor
  match command {
    :left => return max(cursor - 1, 0)
    :right => return step_right(game, cursor)
    :home => return 0
    :end => return past_last_truck(plan, game)
    _ if beat >= game.shift.beats => {}  // The gate has closed by then.
    :write(move) => {
      plan.write(beat, move)
      return step_right(game, cursor)
    }
    :insert => if ends_in_hold(plan, game) { plan.insert_hold(beat) }
    :remove => plan.remove(beat)
    :clear => plan.clear_from(beat)
  }

  cursor
}

fn step_right(game: Game, cursor: Size) -> Size { min(cursor + 1, plan_outcome.length(game) - 1) }

fn ends_in_hold(plan: Plan, game: Game) -> Bool {
  game.beat + past_last_truck(plan, game) < game.shift.beats
}

// An admit or a detour that has no truck counts as a hold.
fn past_last_truck(plan: Plan, game: Game) -> Size {
  last = plan_outcome.marks(game, plan).find_last_where(mark => mark is :admit(_) | :detour(_))
    else return 0
  last + 1
}

// The rest of this file is for Session's claims.

pub spec fn has_no_edits(editor: Editor) -> Bool { editor.edits.is_empty() }

// The plan is as it was, and so are the edits that can be taken back.
pub spec fn keeps_plan(after: Editor, before: Editor) -> Bool {
  after.plan == before.plan and after.edits == before.edits
}

// There's one more step for undo just if the plan has changed. It has the plan from before, and the
// beat that the cursor was on.
pub spec fn remembers_edit(after: Editor, before: Editor, game: Game) -> Bool {
  if after.plan == before.plan { return after.edits == before.edits }

  before.cursor is some(cursor)
    and after.edits.last() is some(last)
    and last.before == before.plan
    and last.beat == game.beat + cursor
    and after.edits == before.edits + [last]
}

pub spec fn can_undo(editor: Editor) -> Bool {
  editor.cursor is not none and not editor.edits.is_empty()
}

// The last step for undo is gone. The plan is the one that it had, with the cursor on its beat.
pub spec fn takes_back_edit(after: Editor, before: Editor, game: Game) -> Bool {
  before.edits.last() is some(last)
    and after.plan == last.before
    and after.edits + [last] == before.edits
    and after.cursor is some(cursor)
    and game.beat + cursor == last.beat
}
