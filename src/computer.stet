// The computer tries the ways to spend its turn, and keeps the one that leaves it best placed.
// It moves only through the game's own rules, so rear attacks and releases need no special cases.
// These rules of thumb give way to endgame.stet in the last round.

import ./choices
import ./endgame
import ./games { Game }
import ./grid { Area, Direction, Spot }
import ./lots { Event, Lot, Move }
import ./rules
import ./trains { Player, Train }

pub type Level = easy | hard

// How many of its best-looking turns the hard level looks beyond.
const shortlist_size = 24

// Guesses are in cents, so that a train that isn't home yet can count for a part of its worth. The
// rest of the game has only exact dollars.
type Cents = Int

fn in_cents(dollars: Int) -> Cents { 100 * dollars }

// Some moves, and the game once they're made. The turn hasn't ended yet.
type Route { moves: List<Move>, reached: Game }

// One way to spend a turn. `after` is the game once that turn has ended, and `outlook` is how far
// ahead the mover then seems to be.
type Plan { moves: List<Move>, after: Game, outlook: Cents }

// Chooses moves for whoever has the turn, which ends after them.
pub fn choose_moves(game: Game, level: Level) -> List<Move> {
  claim if game.round == 16 and game.turn == :you {
    rules.is_safest_turn(game.lot, game.moves_left, result)
  }

  claim if game.round == 16 and game.turn == :computer {
    rules.is_best_turn(game.lot, :computer, game.moves_left, result)
  }

  if game.round == games.last_round { return endgame.choose_moves(game) }

  var plans = all_plans(game)
  plans.sort_by(plan => -plan.outlook)
  best = match level {
    :easy => plans.first()
    :hard => plans.first_items(shortlist_size).max_by(plan => later_outlook(plan))
  }

  best?.moves else panic("passing is always a plan")
}

// Weighs the rival's best reply equally with its own best next turn if the rival passes. Going by
// the reply alone, it would give up money to guard against attacks that never come.
fn later_outlook(plan: Plan) -> Cents {
  var left_alone = plan.after
  _ = left_alone.end_turn()
  best_outlook(left_alone) - best_outlook(plan.after)
}

// The best that whoever has the turn could do with it.
fn best_outlook(game: Game) -> Cents {
  if game.round == games.last_round { return best_closing_outlook(game) }
  all_plans(game).map(plan => plan.outlook).max() else panic("passing is always a plan")
}

// How round 16 looks to the hard level from round 15. Closing time can be counted exactly, and no
// turn follows in which to stall. The routes still have their limits on unhooking, since endgame's
// full search would be too slow to repeat for every plan on the shortlist.
fn best_closing_outlook(game: Game) -> Cents {
  routes = find_routes(game, (_, _) => false)
  leads = routes.map(route => endgame.lead_at_closing(route.reached.lot, game.turn))
  in_cents(leads.max() else panic("passing is always a route"))
}

// The turns that are worth weighing before the last round.
fn all_plans(game: Game) -> List<Plan> {
  var plans = List<Plan>()
  for route in take find_routes(game, is_stalling) {
    var after = take route.reached
    _ = after.end_turn()
    outlook = guessed_lead(after.lot, game.turn)
    plans.push(Plan { moves: take route.moves, after, outlook })
  }

  plans
}

// Searches breadth first, so each position that can be reached gets one of its shortest routes.
// `is_ruled_out` is asked of each move, with what it did and the game that it left.
fn find_routes(game: Game, is_ruled_out: fn(Event?, Game) -> Bool) -> List<Route> {
  var routes = List<Route>(), seen = Set.of([game.lot]), queue = Deque<Route>()
  queue.push_back(Route { moves: [], reached: game })
  while queue.pop_front() is some(route) {
    tries_unhooking = should_try_unhooking(route)
    for move in choices.moves_to_try(route.reached.lot, game.turn) {
      if move is :unhook(_) and not tries_unhooking { continue }
      var next = route.reached
      event = next.play(move) catch _ { continue }  // The rules refuse it.
      if not is_ruled_out(event, next) and seen.add(next.lot) {
        queue.push_back(Route { moves: route.moves + [move], reached: next })
      }
    }

    routes.push(route)
  }

  routes
}

// Carts are worth more together, so a train is only split if it can't be aimed whole. Trying that
// more than once in a turn would make a reply too slow, with ten or more carts in hand.
fn should_try_unhooking(route: Route) -> Bool {
  needs_unhooking(route.reached) and not route.moves.any(move => move is :unhook(_))
}

// Whether the mover has joined two of their own trains into one that needs unhooking. If that were
// tried, it could rejoin and unhook the same carts every turn, to keep them from rolling.
fn is_stalling(event: Event?, game: Game) -> Bool {
  event is some(:joined(_, ahead)) and ahead.owner() == game.turn and needs_unhooking(game)
}

// Whether whoever has the turn holds a train that can't be aimed whole.
fn needs_unhooking(game: Game) -> Bool {
  game.lot.find_held(game.turn) is some(index) and not can_be_aimed(game.lot.loose[index], game.lot)
}

// How far ahead of the rival the player seems to be.
fn guessed_lead(lot: Lot, player: Player) -> Cents {
  prospects(lot, player) - prospects(lot, player.rival())
}

// A guess at what the player will end up with. It counts the deposits that are paid, the trains
// that are on their way, and the best one that the player could fetch next. A train counts for
// fewer cents on the dollar the further it has to go.
fn prospects(lot: Lot, player: Player) -> Cents {
  var cents = in_cents(lot.earnings(player)), best_errand = 0
  spot = lot.spot_of(player)
  in_hand = lot.find_held(player)
  busy_for = if in_hand is some(index) { haul_from(lot.loose[index], lot).moves + 1 } else { 0 }

  for train in lot.loose {
    if train.owner() == player.rival() { continue }
    if train.owner() == player and train.is_aimed_at_bay() {
      cents += train.worth() * (90 - rows_to_bank(train))
    } else if train.is_held {
      haul = haul_from(train, lot)
      cents += haul.worth * max(78 - 4 * haul.moves, 10)
    } else if not (in_hand is some(index) and is_above(train, lot.loose[index])) {
      // One that's above the train in hand isn't counted, or it would pay to stand and prop it up.
      best_errand =
        max(best_errand, errand_value(train, lot, busy_for + distance(spot, train.rear)))
    }
  }

  cents + best_errand
}

// What can be aimed at the bay, in dollars, and roughly how many moves that takes.
type Haul { worth: Int, moves: Int }

// A train that can't be aimed whole counts as its longest rear part that can. The move to unhook
// counts too, so that splitting such a train always beats holding on to it.
fn haul_from(train: Train, lot: Lot) -> Haul {
  if can_be_aimed(train, lot) {
    return Haul { worth: train.worth(), moves: moves_to_aim(train) }
  }

  for count in 1..train.size() {
    (part, _) = train.unhooked(count)
    if can_be_aimed(part, lot) {
      return Haul { worth: part.worth(), moves: moves_to_aim(part) + 1 }
    }
  }

  panic("a lone cart is never too long or hemmed in")
}

fn can_be_aimed(train: Train, lot: Lot) -> Bool {
  not train.is_too_long() and not is_hemmed_in(train, lot)
}

// Whether the train has to go uphill before it can swing south, and there's a cart above it.
// Waiting is no use, since the cart will come to rest on it and stay for as long as it's held.
fn is_hemmed_in(train: Train, lot: Lot) -> Bool {
  rows_short(train) > 0 and lot.loose.any(other => is_above(other, train))
}

// Whether the train would roll down onto the other, if that one stayed where it is.
fn is_above(train: Train, other: Train) -> Bool {
  area = other.area()
  train.area().overlaps(Area { ..area, top: 0, bottom: area.top - 1 })
}

// What it's worth to go and grab a train that's so many moves away, while it rolls.
fn errand_value(train: Train, lot: Lot, moves_away: Int) -> Cents {
  if moves_away / games.moves_per_turn > rows_to_bank(train) { return 0 }
  haul = haul_from(train, lot)
  haul.worth * max(66 - 3 * (moves_away + haul.moves), 1)
}

// Roughly how many moves it takes to aim a train at the bay, if no other train is in the way.
fn moves_to_aim(train: Train) -> Int {
  if train.is_aimed_at_bay() { return 0 }
  nose_in_lane = Spot { column: grid.bay_column, row: 0 }.toward(train.facing, train.size() - 1)
  turns = if train.facing is :north | :south { 2 } else if nose_in_lane.is_in_lot() { 1 } else { 3 }
  moves = (grid.bay_column - train.rear.column).abs() + turns

  // A train that's too near the bank to swing south has to be taken uphill first.
  if rows_short(train) > 0 { moves + rows_short(train) + 2 } else { moves }
}

// How far the train would reach over the bank if it swung south where it stands.
fn rows_short(train: Train) -> Int { train.rear.row + train.size() - grid.height }

fn rows_to_bank(train: Train) -> Int { grid.height - 1 - train.area().bottom }

fn distance(from: Spot, to: Spot) -> Int {
  (from.column - to.column).abs() + (from.row - to.row).abs()
}
