// Round 16 is played exactly. Only closing time follows it, so each side plays for the biggest lead
// once the store has closed, and every turn that the rules allow counts. rules.stet says what a
// best turn is, and proofs/endgame.stet has the reasons why this search finds one.

part proofs/endgame

import ./choices
import ./games { Game }
import ./lots { Lot, Move }
import ./rules
import ./trains { Player, Train }

// A way to spend a turn, and the lead in dollars that the mover comes away with.
type Turn { moves: List<Move>, lead: Int }

// Chooses moves for whoever has the turn in the last round.
pub fn choose_moves(game: Game) -> List<Move> {
  claim if game.turn == :you { rules.is_safest_turn(game.lot, game.moves_left, result) }
  claim if game.turn == :computer {
    rules.is_best_turn(game.lot, :computer, game.moves_left, result)
  }

  match game.turn {
    :you => safest_turn(game.lot, game.moves_left)
    :computer => best_turn(game.lot, :computer, game.moves_left).moves
  }
}

// Your turn that makes sure of the biggest lead, whatever the computer then does.
//
// Searching the computer's replies to each of your turns could take minutes. But a few replies are
// enough to rule out most turns, so a new one is only searched for when none of the old ones will
// do.
pub fn safest_turn(lot: Lot, moves_left: Size) -> List<Move> {
  claim rules.is_safest_turn(lot, moves_left, result)

  var replies: List<Turn> = [best_turn(lot, :computer, games.moves_per_turn)]
  var safest = Turn { moves: [], lead: -replies[0].lead }

  // The most promising turns come first, so that the rest have more to beat.
  var turns = all_turns(lot, :you, moves_left)
  turns.sort_by(turn => (-turn.lead, turn.moves.size))
  for done, turn in turns {
    invariant every reply in replies { reply.moves.size <= 5 }
    invariant rules.makes_sure_of(lot, moves_left, safest.moves, safest.lead)
    invariant every earlier in turns[..done] {
      not rules.makes_sure_of(lot, moves_left, earlier.moves, safest.lead + 1)
    }

    proof computer_may_pass(lot, moves_left, turn)
    if turn.lead <= safest.lead { continue }  // The computer would only have to pass.
    reached = replay(lot, :you, turn.moves) else panic("the turn was found by playing it")
    if replies.any(reply => holds_you_to(reached, reply.moves, safest.lead)) { continue }

    reply = best_turn(reached, :computer, games.moves_per_turn)
    if -reply.lead > safest.lead { safest = Turn { moves: turn.moves, lead: -reply.lead } }
    replies.push(reply)
  }

  prove every other: List<Move> {
    not rules.makes_sure_of(lot, moves_left, other, safest.lead + 1)
  }

  safest.moves
}

// Whether the computer may make this reply, and it would leave you with no more than that lead.
fn holds_you_to(lot: Lot, reply: [Move], lead: Int) -> Bool {
  claim if result and reply.size <= 5 {
    rules.lead_after(lot, :computer, 5, reply) is some(theirs) and -theirs <= lead
  }

  replay(lot, :computer, reply) is some(end) and lead_at_closing(end, :you) <= lead
}

// The best turn for a player who moves last. Of equally good ones, it's one of the shortest.
fn best_turn(lot: Lot, player: Player, moves_left: Size) -> Turn {
  claim rules.is_best_turn(lot, player, moves_left, result.moves)
  claim rules.lead_after(lot, player, moves_left, result.moves) == result.lead

  all_turns(lot, player, moves_left).max_by(turn => (turn.lead, -turn.moves.size))
    else panic("passing is always a turn")
}

// Each turn's lead is the one that it would give if the store closed right after it.
fn all_turns(lot: Lot, player: Player, moves_left: Size) -> List<Turn> {
  claim every turn in result {
    rules.lead_after(lot, player, moves_left, turn.moves) == turn.lead
  }

  claim every moves: List<Move> {
    if rules.lead_after(lot, player, moves_left, moves) is not none { has_turn(result, moves) }
  }

  var turns: List<Turn> = [Turn { moves: [], lead: lead_at_closing(lot, player) }]
  if moves_left == 0 { return turns }
  first_moves = choices.moves_to_try(lot, player)
  for done, move in first_moves {
    invariant turns.size > 0 and turns[0].moves.is_empty()
    invariant has_all_from(first_moves[..done], turns, lot, player, moves_left)

    next = lot.try_move(player, move) else continue
    rests = all_turns(next, player, moves_left - 1)
    more = rests.map(rest => Turn { moves: [move] + rest.moves, lead: rest.lead })
    proof rests_make_turns(lot, player, moves_left, move, next, rests, more)
    turns.append(more)
  }

  turns
}

// Returns none if the rules refuse one of the moves.
fn replay(lot: Lot, player: Player, moves: [Move]) -> Lot? {
  claim result == rules.after_turn(lot, player, moves)

  var after = lot
  for done, move in moves {
    invariant rules.after_turn(after, player, moves[done..]) == rules.after_turn(lot, player, moves)

    _ = after.play(player, move) catch _ { return none }
  }

  after
}

// How far ahead of the rival the player would be if the store closed now, in dollars. Closing a
// copy of the lot would give the same answer, but it's too slow to do for every turn.
pub fn lead_at_closing(lot: Lot, player: Player) -> Int {
  claim result == rules.final_lead(lot, player)

  earnings_at_closing(lot, player) - earnings_at_closing(lot, player.rival())
}

fn earnings_at_closing(lot: Lot, player: Player) -> Int {
  claim result == rules.final_money(lot, player)

  lot.earnings(player) + lot.loose.sum(train => pay_at_closing(train, player))
}

fn pay_at_closing(train: Train, player: Player) -> Int {
  claim result == rules.pay_at_closing(train, player)

  is_returned = train.is_aimed_at_bay() or (train.is_held and not train.is_too_long())
  if is_returned and train.owner() == player { train.worth() } else { 0 }
}
