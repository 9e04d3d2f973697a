// The moves that the player has penciled in for a shift.
import ./game { Move, Shift }

// There's a move for each beat until the gate closes. A game that's at beat n makes `moves[n]`
// next.
pub type Plan { pub readonly moves: List<Move> }

pub fn Plan.new(shift: Shift) -> Plan { Plan { moves: List.filled(shift.beats, Move.hold) } }

pub fn Plan.write(edit self, beat: Size, move: Move) { @moves[beat] = move }
