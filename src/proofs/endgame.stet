// Why the search misses no turn, and may skip the ones that it does.
part of endgame

spec fn has_turn(turns: [Turn], moves: [Move]) -> Bool {
  any turn in turns { turn.moves == moves }
}

// Whether each turn is allowed, and has the lead that the rules give it.
spec fn are_scored(turns: [Turn], lot: Lot, player: Player, moves_left: Int) -> Bool {
  every turn in turns {
    rules.lead_after(lot, player, moves_left, turn.moves) == turn.lead
  }
}

// Whether every allowed turn that begins with one of these moves is there.
spec fn has_all_from(
  first_moves: [Move],
  turns: [Turn],
  lot: Lot,
  player: Player,
  moves_left: Int,
) -> Bool {
  every moves: List<Move> {
    if moves.size > 0 and first_moves.has(moves[0]) {
      rules.lead_after(lot, player, moves_left, moves) is none or has_turn(turns, moves)
    }
  }
}

// The turns that begin with a move are that move, followed by each turn from where it leads.
proof fn rests_make_turns(
  lot: Lot,
  player: Player,
  moves_left: Int,
  move: Move,
  next: Lot,
  rests: [Turn],
  more: [Turn],
) {
  require lot.try_move(player, move) is some(reached) and identical(reached, next)
  require are_scored(rests, next, player, moves_left - 1)
  require every moves: List<Move> {
    if rules.lead_after(next, player, moves_left - 1, moves) is not none { has_turn(rests, moves) }
  }

  require more.size == rests.size and every at, rest in rests {
    more[at].moves == [move] + rest.moves and more[at].lead == rest.lead
  }

  claim are_scored(more, lot, player, moves_left)
  claim has_all_from([move], more, lot, player, moves_left)

  prove every moves: List<Move> {
    if rules.lead_after(lot, player, moves_left, moves) is not none
        and moves.size > 0
        and moves[0] == move {
      has_turn(more, moves)
    }
  }
}

// A turn makes sure of no more than it would get if the computer passed.
proof fn computer_may_pass(lot: Lot, moves_left: Int, turn: Turn) {
  require rules.lead_after(lot, :you, moves_left, turn.moves) == turn.lead

  claim not rules.makes_sure_of(lot, moves_left, turn.moves, turn.lead + 1)

  if rules.after_turn(lot, :you, turn.moves) is some(reached) {
    prove rules.lead_after(reached, :computer, 5, List<Move>()) == -turn.lead
  }
}
