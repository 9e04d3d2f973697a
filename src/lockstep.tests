// Gives each key to the game and to the model of a session, and compares the screen with the model.
import ./board { expect_board, expect_status }
import ./game { Move }
import ./plan_board { expect_plan }
import ./player { Player, end, home, key_for, left, right }
import ./session_model { SessionModel, Stroke }

// `play_on` follows the level's solution for a few beats, so that random games get far, and
// `hold_out` holds until the shift is over.
pub type Action =
  | move(Move)
  | play_on
  | hold_out
  | skip
  | undo
  | retry
  | next_level
  | previous_level

pub table stroke_keys(stroke: Stroke) -> Str {
  :admit   => "a"
  :hold    => "h"
  :detour  => "d"
  :insert  => "i"
  :remove  => "x"
  :clear   => "c"
  :left    => left
  :right   => right
  :home    => home
  :end     => end
  :undo    => "u"
  :ignored => "rsnp"
}

pub data Lockstep { player: Player, model: SessionModel }

pub fn Lockstep.new(level: Int, rows: Int = 24) -> Lockstep {
  Lockstep { player: Player.new((80, rows), level), model: SessionModel.new(level) }
}

fn Lockstep.send(edit self, keys: Str) { @player.terminal.send_keys(keys) }

pub fn Lockstep.act(edit self, action: Action) {
  match action {
    :move(move) => {
      @send(key_for(move))
      @model.make(move)
    }
    :play_on => for _ in 0..8 {
      @act(:move(@model.shift.level.solution.get(@model.shift.beat()) else :hold))
    }
    :hold_out => while @model.shift.allows(:hold) { @act(:move(:hold)) }
    :skip => {
      @send("\r")
      @model.roll_out()
    }
    :undo => {
      @send("u")
      @model.undo()
    }
    :retry => {
      @send("r")
      @model.start(@model.number)
    }
    :next_level => {
      @send("n")
      @model.start(@model.number + 1)
    }
    :previous_level => {
      @send("p")
      @model.start(@model.number - 1)
    }
  }
}

// Opens the plan if it can, presses each key so many times, and closes it by Enter or by t. The
// screen is compared after each run of a key.
pub fn Lockstep.plan(edit self, strokes: [(Stroke, Repeats)], enters: Bool) {
  @send("t")
  @model.open_plan()
  if not @model.is_planning { return }

  @expect_shown()
  for (stroke, repeats) in strokes {
    @send(stroke_keys(stroke).repeat(repeats))
    for _ in 0..repeats { @model.press(stroke) }
    @expect_shown()
  }

  @send(if enters { "\r" } else { "t" })
  if enters { @model.play_plan() } else { @model.close_plan() }
}

// A key is repeated, so that random plans reach the gate's last beat and the end of the line.
pub type Repeats = Int where 1 <= it <= 20

pub fn Lockstep.expect_shown(edit self) {
  (grid, shift) = (@player.grid(), @model.shift)
  if @model.is_planning {
    // The table starts at the next beat, which it calls 1.
    expect_plan(grid, shift, @model.plan()[shift.beat()..], @model.cursor - shift.beat() + 1)
  } else {
    expect_board(grid, shift)
    expect_status(grid, shift)
    expect grid.text(0).starts_with("Level {@model.number}: ")
  }

  if @model.best.get(@model.number) is some(score) {
    expect grid.text(0).contains(" Best {score} ")
  } else {
    expect not grid.text(0).contains("Best")
  }
}
