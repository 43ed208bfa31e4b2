// The computer tries the ways to spend its turn, and keeps the one that leaves it best placed.
// It moves only through the game's own rules, so rear attacks and releases need no special cases.
// These rules of thumb give way to endgame.stet in the last round.

import ./choices
import ./endgame
import ./games { Game }
import ./grid { Area, Direction, Spot }
import ./lots { Lot, Move }
import ./trains { Player, Train }

pub type Level = easy | hard

// How many of its best-looking turns the hard level looks beyond.
const shortlist_size = 24

// One way to spend a turn. `after` is the game once that turn has ended.
type Plan { moves: List<Move>, after: Game, outlook: Int }

// Chooses moves for whoever has the turn, which ends after them.
pub fn choose_moves(game: Game, level: Level) -> List<Move> {
  claim if game.round == 16 and game.turn == :you {
    endgame.is_safest_turn(game.lot, game.moves_left, result)
  }

  claim if game.round == 16 and game.turn == :computer {
    endgame.is_best_turn(game.lot, :computer, game.moves_left, result)
  }

  if game.round == games.last_round { return endgame.choose_moves(game) }

  var plans = all_plans(game)
  plans.sort_by(plan => -plan.outlook)
  best = match level {
    :easy => plans.first()
    :hard => plans.first_items(shortlist_size).max_by(plan => later_outlook(plan))
  }

  best?.moves else panic("passing is always a plan")
}

// Weighs the rival's best reply equally with its own best next turn if the rival passes. Going by
// the reply alone, it would give up money to guard against attacks that never come.
fn later_outlook(plan: Plan) -> Int {
  var left_alone = plan.after
  _ = left_alone.end_turn()
  best_outlook(left_alone) - best_outlook(plan.after)
}

fn best_outlook(game: Game) -> Int {
  all_plans(game).map(plan => plan.outlook).max() else panic("passing is always a plan")
}

// Searches breadth first, so each position that can be reached gets one of its shortest routes.
fn all_plans(game: Game) -> List<Plan> {
  var plans = List<Plan>(), seen = Set.of([game.lot]), queue = Deque<(List<Move>, Game)>()
  queue.push_back(([], game))

  // The last round only comes here as the hard level looks ahead from the one before.
  is_last_round = game.round == games.last_round
  while queue.pop_front() is some((moves, reached)) {
    // Carts are worth more together, so a train is only split if it can't be aimed whole. Trying
    // that more than once in a turn would make a reply too slow, with ten or more carts in hand.
    may_unhook = needs_unhooking(reached) and not moves.any(move => move is :unhook(_))
    for move in choices.moves_to_try(reached.lot, game.turn) {
      if move is :unhook(_) and not may_unhook { continue }
      var next = reached
      event = next.play(move) catch _ { continue }  // The rules refuse it.

      // Otherwise it could rejoin and unhook the same carts every turn, to keep them from rolling.
      joins_own = event is some(:joined(_, ahead)) and ahead.owner() == game.turn
      if joins_own and needs_unhooking(next) and not is_last_round { continue }
      if seen.add(next.lot) { queue.push_back((moves + [move], next)) }
    }

    var after = reached
    _ = after.end_turn()
    outlook = if is_last_round {
      100 * endgame.lead_at_closing(after.lot, game.turn)
    } else {
      lead(after.lot, game.turn)
    }

    plans.push(Plan { moves, after, outlook })
  }

  plans
}

// Whether whoever has the turn holds a train that can't be aimed whole.
fn needs_unhooking(game: Game) -> Bool {
  game.lot.find_held(game.turn) is some(index) and not can_be_aimed(game.lot.loose[index], game.lot)
}

// How far ahead of the rival the player seems to be, in cents.
fn lead(lot: Lot, player: Player) -> Int { prospects(lot, player) - prospects(lot, player.rival()) }

// A guess at what the player will end up with, in cents. It counts the deposits that are paid, the
// trains that are on their way, and the best one that the player could fetch next.
fn prospects(lot: Lot, player: Player) -> Int {
  var cents = 100 * lot.earnings(player), best_errand = 0
  spot = lot.spot_of(player)
  in_hand = lot.find_held(player)
  busy_for = if in_hand is some(index) { haul_from(lot.loose[index], lot).moves + 1 } else { 0 }

  for train in lot.loose {
    if train.owner() == player.rival() { continue }
    if train.owner() == player and train.is_aimed_at_bay() {
      cents += train.worth() * (90 - rows_to_bank(train))
    } else if train.is_held {
      haul = haul_from(train, lot)
      cents += haul.worth * max(78 - 4 * haul.moves, 10)
    } else if not (in_hand is some(index) and is_above(train, lot.loose[index])) {
      // One that's above the train in hand isn't counted, or it would pay to stand and prop it up.
      best_errand =
        max(best_errand, errand_value(train, lot, busy_for + distance(spot, train.rear)))
    }
  }

  cents + best_errand
}

// What can be aimed at the bay, in dollars, and roughly how many moves that takes.
type Haul { worth: Int, moves: Int }

// A train that can't be aimed whole counts as its longest rear part that can. The move to unhook
// counts too, so that splitting such a train always beats holding on to it.
fn haul_from(train: Train, lot: Lot) -> Haul {
  if can_be_aimed(train, lot) {
    return Haul { worth: train.worth(), moves: moves_to_aim(train) }
  }

  for count in 1..train.size() {
    (part, _) = train.unhooked(count)
    if can_be_aimed(part, lot) {
      return Haul { worth: part.worth(), moves: moves_to_aim(part) + 1 }
    }
  }

  panic("a lone cart is never too long or hemmed in")
}

fn can_be_aimed(train: Train, lot: Lot) -> Bool {
  not train.is_too_long() and not is_hemmed_in(train, lot)
}

// Whether the train has to go uphill before it can swing south, and there's a cart above it.
// Waiting is no use, since the cart will come to rest on it and stay for as long as it's held.
fn is_hemmed_in(train: Train, lot: Lot) -> Bool {
  rows_short(train) > 0 and lot.loose.any(other => is_above(other, train))
}

// Whether the train would roll down onto the other, if that one stayed where it is.
fn is_above(train: Train, other: Train) -> Bool {
  area = other.area()
  train.area().overlaps(Area { ..area, top: 0, bottom: area.top - 1 })
}

// What it's worth to go and grab a train that's so many moves away, while it rolls.
fn errand_value(train: Train, lot: Lot, moves_away: Int) -> Int {
  if moves_away / games.moves_per_turn > rows_to_bank(train) { return 0 }
  haul = haul_from(train, lot)
  haul.worth * max(66 - 3 * (moves_away + haul.moves), 1)
}

// Roughly how many moves it takes to aim a train at the bay, if no other train is in the way.
fn moves_to_aim(train: Train) -> Int {
  if train.is_aimed_at_bay() { return 0 }
  nose_in_lane = Spot { column: grid.bay_column, row: 0 }.toward(train.facing, train.size() - 1)
  turns = if train.facing is :north | :south { 2 } else if nose_in_lane.is_in_lot() { 1 } else { 3 }
  moves = (grid.bay_column - train.rear.column).abs() + turns

  // A train that's too near the bank to swing south has to be taken uphill first.
  if rows_short(train) > 0 { moves + rows_short(train) + 2 } else { moves }
}

// How far the train would reach over the bank if it swung south where it stands.
fn rows_short(train: Train) -> Int { train.rear.row + train.size() - grid.height }

fn rows_to_bank(train: Train) -> Int { grid.height - 1 - train.area().bottom }

fn distance(from: Spot, to: Spot) -> Int {
  (from.column - to.column).abs() + (from.row - to.row).abs()
}
