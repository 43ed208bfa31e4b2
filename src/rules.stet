// The rules of a move, of the slope, of closing time and of a best last turn, as the claims state
// them. None of this is built into the game, and it mustn't be merged with the code that it judges.

import ./grid { Direction, Patch, Spot }
import ./lots { Event, Lot, Move }
import ./trains { Player, Train }

// Whether `to` has the same carts as `from`, in the same order and the same hands.
spec fn has_same_carts(from: Train, to: Train) -> Bool {
  to.carts == from.carts and to.is_held == from.is_held
}

pub spec fn is_shifted(from: Train, direction: Direction, to: Train) -> Bool {
  has_same_carts(from, to) and to.facing == from.facing and to.rear.is_from(from.rear, direction, 1)
}

pub spec fn is_joined(behind: Train, ahead: Train, whole: Train) -> Bool {
  behind.is_right_behind(ahead)
    and whole.carts == behind.carts + ahead.carts
    and whole.rear == behind.rear
    and whole.facing == behind.facing
    and whole.is_held == behind.is_held
}

// Whether the two parts are the whole train's carts, in the same order and on the same squares.
// Both are the player's, who holds just the rear one.
pub spec fn is_split(whole: Train, player: Player, behind: Train, ahead: Train) -> Bool {
  kept = behind.carts.size
  kept + ahead.carts.size == whole.carts.size
    and behind.carts == whole.carts[..kept]
    and ahead.carts[0].letter == whole.carts[kept].letter
    and ahead.carts[1..] == whole.carts[kept + 1..]
    and behind.rear == whole.rear
    and behind.facing == whole.facing
    and behind.is_right_behind(ahead)
    and behind.is_held_by(player)
    and ahead.carts[0].owner == player
    and not ahead.is_held
}

pub spec fn faces_bay(train: Train) -> Bool { train.facing == :south and train.rear.column == 4 }

pub spec fn is_on_bank(train: Train) -> Bool { train.patch().bottom == 11 }

spec fn is_sideways(facing: Direction, direction: Direction) -> Bool {
  (facing is :north | :south) != (direction is :north | :south)
}

spec fn has_room(lot: Lot, patch: Patch, mover: Int) -> Bool {
  patch.is_paved() and lots.is_vacant(lot.loose, patch, mover)
}

pub spec fn allows(lot: Lot, player: Player, move: Move) -> Bool {
  spot = lot.spot_of(player)
  match (move, lot.find_held(player)) {
    (:go(direction), none) => spot.patch().shifted(direction).is_paved()
    (:go(direction), some(index)) => allows_steering(lot, index, direction)
    (:grab, none) => any train in lot.loose {
      train.rear == spot and (train.carts[0].owner is none or train.carts[0].owner == player)
    }
    (:release, some(_)) => true
    (:unhook(count), some(index)) => 1 <= count < lot.loose[index].carts.size
    (:grab, some(_)) | (:release, none) | (:unhook(_), none) => false
  }
}

pub spec fn allows_steering(lot: Lot, index: Int, direction: Direction) -> Bool {
  train = lot.loose.get(index) else return false
  if is_sideways(train.facing, direction) {
    return has_room(lot, train.patch().stretched(direction, train.carts.size - 1), index)
  }

  has_room(lot, train.patch().shifted(direction), index)
    or (direction == train.facing and faces_bay(train) and is_on_bank(train))
    or (direction == train.facing and any ahead in lot.loose { train.is_right_behind(ahead) })
}

// All that a move does to the loose trains, and to the attendant who makes it.
pub spec fn is_outcome(was: Lot, player: Player, move: Move, now: Lot, event: Event?) -> Bool {
  spot = was.spot_of(player)
  match (move, was.find_held(player)) {
    (:go(direction), none) =>
      event is none and now.loose == was.loose and now.spot_of(player).is_from(spot, direction, 1)
    (:go(direction), some(index)) => is_steered(was, player, index, direction, now, event)
    (:grab, none) => {
      index = was.loose.find_where(train => train.rear == spot) else return false
      train = changed(was, index, now) else return false
      event is none and now.spot_of(player) == spot and is_grabbed(was.loose[index], player, train)
    }
    (:release, some(index)) => {
      train = changed(was, index, now) else return false
      event is none and now.spot_of(player) == spot and is_let_go(was.loose[index], train)
    }
    (:unhook(count), some(index)) => event is some(:unhooked(behind, ahead))
      and is_split(was.loose[index], player, behind, ahead)
      and ahead.carts.size == count
      and now.loose == was.loose.with_item_at(index, behind) + [ahead]
      and now.spot_of(player) == spot
    (:grab, some(_)) | (:release, none) | (:unhook(_), none) => false
  }
}

pub spec fn is_steered(
  was: Lot,
  player: Player,
  index: Int,
  direction: Direction,
  now: Lot,
  event: Event?,
) -> Bool {
  train = was.loose.get(index) else return false
  stays = now.spot_of(player) == was.spot_of(player)
  match event {
    none => {
      moved = changed(was, index, now) else return false
      if is_sideways(train.facing, direction) {
        stays
          and has_same_carts(train, moved)
          and moved.rear == train.rear
          and moved.facing == direction
      } else {
        is_shifted(train, direction, moved) and now.spot_of(player) == moved.rear
      }
    }
    some(:joined(behind, ahead)) => stays
      and direction == train.facing
      and behind == train
      and is_join(was.loose, behind, ahead, now.loose)
    some(:returned(gone)) => stays
      and direction == :south
      and faces_bay(train)
      and is_on_bank(train)
      and is_let_go(train, gone)
      and now.loose == was.loose.without(index)
    some(:lost(_)) | some(:unhooked(_, _)) => false
  }
}

// Whether the two trains have become one, and the rest are as they were.
pub spec fn is_join(was: [Train], behind: Train, ahead: Train, now: [Train]) -> Bool {
  was.has(behind)
    and was.has(ahead)
    and (any whole in now { is_joined(behind, ahead, whole) })
    and (every train in was { train == behind or train == ahead or now.has(train) })
    and (every train in now {
      is_joined(behind, ahead, train) or (was.has(train) and train != behind and train != ahead)
    })
}

// What has become of one train, or none if any other has changed.
spec fn changed(was: Lot, index: Int, now: Lot) -> Train? {
  train = try now.loose.get(index)
  if index < was.loose.size and now.loose == was.loose.with_item_at(index, train) {
    train
  } else {
    none
  }
}

spec fn is_grabbed(from: Train, player: Player, to: Train) -> Bool {
  to.is_held
    and to.rear == from.rear
    and to.facing == from.facing
    and to.carts[0].owner == player
    and to.carts[0].letter == from.carts[0].letter
    and to.carts[1..] == from.carts[1..]
}

pub spec fn is_let_go(from: Train, to: Train) -> Bool {
  not to.is_held and to.carts == from.carts and to.rear == from.rear and to.facing == from.facing
}

// What a returned train pays the player: $1 for its first cart, $2 for its second and so on, if
// its rear cart is theirs.
pub spec fn pay(train: Train, player: Player) -> Int {
  if train.carts[0].owner == player { train.carts.size * (train.carts.size + 1) / 2 } else { 0 }
}

pub spec fn money(lot: Lot, player: Player) -> Int { lot.returned.sum(train => pay(train, player)) }

// What a train pays the player if it goes over the bank from where it stands.
pub spec fn pay_at_bank(train: Train, player: Player) -> Int {
  if faces_bay(train) { pay(train, player) } else { 0 }
}

// Whether the trains that have left the lot are just those that the events announce.
pub spec fn is_announced(was: Lot, now: Lot, events: [Event]) -> Bool {
  now.returned == was.returned + events.flat_map(event => returned_by(event))
    and now.lost == was.lost + events.flat_map(event => lost_by(event))
}

spec fn returned_by(event: Event) -> [Train] {
  if event is :returned(train) { [train] } else { [] }
}

spec fn lost_by(event: Event) -> [Train] {
  if event is :lost(train) { [train] } else { [] }
}

// Whether the event is this train going over the bank, into the bay if it faces that.
pub spec fn is_exit(train: Train, event: Event) -> Bool {
  match event {
    :returned(gone) => faces_bay(train) and is_let_go(train, gone)
    :lost(gone) => not faces_bay(train) and is_let_go(train, gone)
    :joined(_, _) | :unhooked(_, _) => false
  }
}

// Whether an attendant holds the train, and it isn't too long.
pub spec fn is_wheeled_in(train: Train) -> Bool {
  train.is_held and (train.carts.size < 6 or faces_bay(train))
}

pub spec fn is_wheeled_by(train: Train, player: Player) -> Bool {
  is_wheeled_in(train) and train.carts[0].owner == player
}

// The train that the player wheels in at closing time, if there is one.
pub spec fn wheeled_by(group: [Train], player: Player) -> [Train] {
  group.filter(train => is_wheeled_by(train, player))
}

// The trains in the order that they leave at closing time.
pub spec fn closing_order(group: [Train]) -> [Train] {
  wheeled_by(group, :you)
    + wheeled_by(group, :computer)
    + group.filter(train => not is_wheeled_in(train))
}

// Whether the event is what closing time does with this train.
pub spec fn is_closing_exit(train: Train, event: Event) -> Bool {
  if is_wheeled_in(train) {
    event is :returned(gone) and is_let_go(train, gone)
  } else {
    is_exit(train, event)
  }
}

pub spec fn are_closing_exits(group: [Train], events: [Event]) -> Bool {
  events.size == group.size
    and every index, train in group { is_closing_exit(train, events[index]) }
}

pub spec fn pay_at_closing(train: Train, player: Player) -> Int {
  if is_wheeled_in(train) { pay(train, player) } else { pay_at_bank(train, player) }
}

// Whether the train's carts are all in `whole`, in the same order and on the same squares. The
// slope only joins trains that face south.
pub spec fn is_part_of(train: Train, whole: Train) -> Bool {
  start = train.rear.row - whole.rear.row
  train == whole
    or (train.facing == :south
      and whole.facing == :south
      and train.rear.column == whole.rear.column
      and 0 <= start
      and start + train.carts.size <= whole.carts.size
      and whole.carts[start..start + train.carts.size] == train.carts)
}

pub spec fn stays_put(train: Train, now: [Train]) -> Bool {
  any whole in now { is_part_of(train, whole) }
}

// Whether a cart stands right below the train, other than one that it should have joined.
pub spec fn is_held_up(train: Train, now: [Train]) -> Bool {
  (any other in now { other.patch().meets(row_below(train)) }) and every other in now {
    not (train.facing == :south and train.is_right_behind(other))
  }
}

pub spec fn row_below(train: Train) -> Patch {
  patch = train.patch()
  Patch { ..patch, top: patch.bottom + 1, bottom: patch.bottom + 1 }
}

// What a round's roll does to an unattended train.
pub spec fn has_rolled(train: Train, now: [Train], events: [Event]) -> Bool {
  if is_on_bank(train) {
    return any event in events { is_exit(train, event) }
  }

  (any moved in now { is_shifted(train, :south, moved) })
    or (stays_put(train, now) and is_held_up(train, now))
}

// A held train doesn't move, and is still held unless another has rolled into its back.
pub spec fn has_stayed(train: Train, now: [Train], events: [Event]) -> Bool {
  stays_put(train, now)
    and (now.has(train) or any event in events { event is :joined(_, ahead) and ahead == train })
}

// Whether the event is one that the slope may cause by rolling this train.
pub spec fn is_caused_by(train: Train, event: Event) -> Bool {
  if event is :joined(behind, ahead) {
    behind == train and train.facing == :south and train.is_right_behind(ahead)
  } else {
    is_on_bank(train) and is_exit(train, event)
  }
}

// Whether a train that's there after a roll was there before, has rolled there or was made by one
// of the joins.
pub spec fn is_accounted_for(train: Train, was: [Train], events: [Event]) -> Bool {
  was.has(train)
    or (any from in was { not from.is_held and is_shifted(from, :south, train) })
    or any event in events {
      event is :joined(behind, ahead) and is_joined(behind, ahead, train)
    }
}

pub spec fn pay_from_roll(train: Train, player: Player) -> Int {
  if not train.is_held and is_on_bank(train) { pay_at_bank(train, player) } else { 0 }
}

// Whether the first cart is nested right behind the second, in the lot, the bay or the river.
pub spec fn is_nested(lot: Lot, behind: Char, ahead: Char) -> Bool {
  (any train in lot.loose { train.has_nested(behind, ahead) })
    or (any train in lot.returned { train.has_nested(behind, ahead) })
    or any train in lot.lost { train.has_nested(behind, ahead) }
}

// Whether no nested carts have parted or changed places.
pub spec fn keeps_order(was: Lot, now: Lot) -> Bool {
  every behind: Char {
    every ahead: Char {
      if is_nested(was, behind, ahead) { is_nested(now, behind, ahead) }
    }
  }
}

// Whether the player holds both carts, and `ahead` is the rearmost of the front `count` carts.
pub spec fn is_cut(lot: Lot, player: Player, count: Int, behind: Char, ahead: Char) -> Bool {
  any train in lot.loose {
    train.is_held_by(player)
      and 0 < count < train.carts.size
      and train.carts[train.carts.size - count - 1].letter == behind
      and train.carts[train.carts.size - count].letter == ahead
  }
}

// Whether one of the train's carts is in one of these trains, on the square where it was.
pub spec fn is_in_place(train: Train, place: Int, now: [Train]) -> Bool {
  any part in now {
    any index in 0..part.carts.size {
      part.carts[index].letter == train.carts.get(place)?.letter
        and part.facing == train.facing
        and part.rear.is_from(train.rear, train.facing, place - index)
    }
  }
}

// Whether the train's rear cart is in one of these trains, and the game calls that one too long.
pub spec fn is_still_too_long(train: Train, now: [Train]) -> Bool {
  any whole in now {
    whole.is_too_long() and any cart in whole.carts { cart.letter == train.carts[0].letter }
  }
}

// What the lot's own methods make of it, which are proved to keep the rules above. These are for
// the claims that say when a game applies them.
pub spec fn after_move(lot: Lot, player: Player, move: Move) -> (Lot, Event?) fails lots.Refusal {
  var after = lot
  event = after.play(player, move)
  (after, event)
}

pub spec fn after_roll(lot: Lot) -> (Lot, List<Event>) {
  var after = lot
  events = after.roll()
  (after, events)
}

pub spec fn after_closing(lot: Lot) -> (Lot, List<Event>) {
  var after = lot
  events = after.close()
  (after, events)
}

// Returns none if the rules refuse one of the moves. A spec function that calls itself can't use
// `after_move`, so this uses `try_move`, which is proved to give the same lot.
pub spec fn after_turn(lot: Lot, player: Player, moves: [Move]) -> Lot? {
  move = moves.first() else return lot
  after_turn(try lot.try_move(player, move), player, moves[1..])
}

// The player's money once the store has closed, as Lot.close is proved to leave it.
pub spec fn final_money(lot: Lot, player: Player) -> Int {
  money(lot, player) + lot.loose.sum(train => pay_at_closing(train, player))
}

pub spec fn final_lead(lot: Lot, player: Player) -> Int {
  opaque
  final_money(lot, player) - final_money(lot, player.rival())
}

// The player's lead if the store closes after these moves, or none if they aren't allowed.
pub spec fn lead_after(lot: Lot, player: Player, moves_left: Int, moves: [Move]) -> Int? {
  if moves.size > moves_left { return none }
  final_lead(try after_turn(lot, player, moves), player)
}

// Whether these moves are allowed, and no others would give the player a bigger lead.
pub spec fn is_best_turn(lot: Lot, player: Player, moves_left: Int, moves: [Move]) -> Bool {
  lead_after(lot, player, moves_left, moves) is some(best) and every other: List<Move> {
    if lead_after(lot, player, moves_left, other) is some(lead) { lead <= best }
  }
}

// Whether these moves are allowed, and you'd have at least that lead after any reply to them.
pub spec fn makes_sure_of(lot: Lot, moves_left: Int, moves: [Move], lead: Int) -> Bool {
  reached = after_turn(lot, :you, moves) else return false
  moves.size <= moves_left and every reply: List<Move> {
    if lead_after(reached, :computer, 5, reply) is some(theirs) { -theirs >= lead }
  }
}

// Whether these moves of yours make sure of a lead, and no others make sure of a bigger one.
pub spec fn is_safest_turn(lot: Lot, moves_left: Int, moves: [Move]) -> Bool {
  any lead: Int {
    makes_sure_of(lot, moves_left, moves, lead)
      and every other: List<Move> { not makes_sure_of(lot, moves_left, other, lead + 1) }
  }
}
