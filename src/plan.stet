// The moves that the player has penciled in for a shift.
import ./game { Game, Move, Shift }

// There's a move for each beat until the gate closes. A game that's at beat n makes `moves[n]`
// next.
pub type Plan { pub readonly moves: List<Move> }

pub fn Plan.new(shift: Shift) -> Plan { Plan { moves: List.filled(shift.beats, Move.hold) } }

// Returns the move that this game would make next. It's a hold if there's no truck or no time left.
pub fn Plan.next_move(self, game: Game) -> Move {
  if game.beat < @moves.size and not game.waiting.is_empty() { @moves[game.beat] } else { :hold }
}

pub fn Plan.write(edit self, beat: Size, move: Move) { @moves[beat] = move }

// The later moves come a beat later, and the last one is dropped.
pub fn Plan.insert_hold(edit self, beat: Size) {
  @moves.insert(beat, :hold)
  _ = @moves.pop()
}

// The later moves come a beat sooner, and a hold fills the end.
pub fn Plan.remove(edit self, beat: Size) {
  _ = @moves.remove(beat)
  @moves.push(:hold)
}

pub fn Plan.clear_from(edit self, beat: Size) {
  for later in beat..@moves.size { @moves[later] = :hold }
}
