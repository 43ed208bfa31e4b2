// Round 16 is played exactly. Only closing time follows it, so each side plays for the biggest lead
// once the store has closed, and every turn that the rules allow counts.

import ./lots { Lot, Move }
import ./trains { Player, Train }

// A way to spend a turn, and the lead in dollars that the mover comes away with.
pub data Turn { moves: List<Move>, lead: Int }

// The best turn for a player who moves last. Of equally good ones, it's one of the shortest.
pub fn best_turn(lot: Lot, player: Player, moves_left: Size) -> Turn {
  all_turns(lot, player, moves_left).max_by(turn => (turn.lead, -turn.moves.size))
    else panic("passing is always a turn")
}

// Each turn's lead is the one that it would give if the store closed right after it.
fn all_turns(lot: Lot, player: Player, moves_left: Size) -> List<Turn> {
  var turns: List<Turn> = [Turn { moves: [], lead: lead_at_closing(lot, player) }]
  if moves_left == 0 { return turns }
  for move in moves_to_try(lot, player) {
    next = after_move(lot, player, move) else continue
    rests = all_turns(next, player, moves_left - 1)
    turns.append(rests.map(rest => Turn { moves: [move] + rest.moves, lead: rest.lead }))
  }

  turns
}

fn moves_to_try(lot: Lot, player: Player) -> List<Move> {
  index = lot.find_held(player) else return lots.usual_moves
  lots.usual_moves + List.filled_by(lot.loose[index].size() - 1, n => Move.unhook(n + 1))
}

// Returns none if the rules refuse the move.
fn after_move(lot: Lot, player: Player, move: Move) -> Lot? {
  var after = lot
  _ = after.play(player, move) catch _ { return none }
  after
}

// How far ahead of the rival the player would be if the store closed now, in dollars. Closing a
// copy of the lot would give the same answer, but it's too slow to do for every turn.
pub fn lead_at_closing(lot: Lot, player: Player) -> Int {
  earnings_at_closing(lot, player) - earnings_at_closing(lot, player.rival())
}

fn earnings_at_closing(lot: Lot, player: Player) -> Int {
  lot.earnings(player) + lot.loose.sum(train => pay_at_closing(train, player))
}

fn pay_at_closing(train: Train, player: Player) -> Int {
  is_returned = train.is_aimed_at_bay() or (train.is_held and not train.is_too_long())
  if is_returned and train.owner() == player { train.worth() } else { 0 }
}
