// The moves that both searches try: the computer's rules of thumb, and the endgame's exact one.

import ./grid
import ./lots { Lot, Move }
import ./rules
import ./trains { Player }

// This order breaks ties. Of equally good turns, each search keeps the one that it came to first,
// so another order would change what the computer plays and what the hints say.
const usual_moves: List<Move> = [:release, :grab, :go(:south), :go(:east), :go(:west), :go(:north)]

// The longest train reaches from the top of the lot to the bank.
const moves_in_order: List<Move> =
  usual_moves + List.filled_by(grid.height - 1, n => Move.unhook(n + 1))

// The usual moves, and then each way to unhook the train in hand. The rules may refuse some.
pub fn moves_to_try(lot: Lot, player: Player) -> [Move] {
  claim every move: Move {
    if rules.allows(lot, player, move) { result.has(move) }
  }

  unhookings = if lot.find_held(player) is some(index) { lot.loose[index].size() - 1 } else { 0 }
  moves_in_order[..usual_moves.size + unhookings]
}
