// Everything that's in the parking lot, and the rules for moving it.

part proofs/closing, proofs/rolling

import ./grid { Area, Direction, Patch, Spot }
import ./rules
import ./trains { Player, Train }

// Attendants squeeze past everything, so they may share a square with a cart or with each other.
pub data Attendants { you: Spot, computer: Spot }

fn Attendants.spot_of(self, player: Player) -> Spot {
  if player == :you { @you } else { @computer }
}

fn Attendants.place(edit self, player: Player, spot: Spot) {
  if player == :you { @you = spot } else { @computer = spot }
}

pub type Lot {
  pub readonly letters: List<Char>,  // The carts that the game began with.
  pub readonly loose: List<Train>,
  pub readonly returned: List<Train>,
  pub readonly lost: List<Train>,
  attendants: Attendants,
}
  // Every cart is counted exactly once, and no other cart is counted.
  claim every letter in @letters {
    copies(@loose, letter) + copies(@returned, letter) + copies(@lost, letter) == 1
  }
  claim total(@loose) + total(@returned) + total(@lost) == @letters.size
  // No cart is outside the lot, and no two trains share a square.
  claim every train in @loose { train.patch().is_paved() }
  claim every one in 0..@loose.size {
    every other in 0..@loose.size {
      one == other or not @loose[one].patch().meets(@loose[other].patch())
    }
  }
  // Attendants stay in the lot, and one who holds a train stands on its rear cart.
  claim @attendants.you.is_in_lot() and @attendants.computer.is_in_lot()
  claim every train in @loose {
    (not train.is_held_by(:you) or train.rear == @attendants.you)
      and (not train.is_held_by(:computer) or train.rear == @attendants.computer)
  }
  claim every method { @letters == old @letters }
  // Carts keep their order, even in a method that's added later. `play` says where they may part.
  claim every method except [play, unhook] { rules.keeps_order(old self, self) }

// Nobody holds two trains, since their rear carts would be on the same square.
pub proof fn holds_one_at_most(lot: Lot, player: Player, one: Int, other: Int) {
  require 0 <= one < lot.loose.size and 0 <= other < lot.loose.size
  require lot.loose[one].is_held_by(player) and lot.loose[other].is_held_by(player)

  claim one == other
}

spec fn copies(group: [Train], letter: Char) -> Int {
  group.sum(train => train.carts.count(cart => cart.letter == letter))
}

pub spec fn total(group: [Train]) -> Int { group.sum(train => train.carts.size) }

pub spec fn is_vacant(group: [Train], patch: Patch, mover: Int) -> Bool {
  every index in 0..group.size { index == mover or not group[index].patch().meets(patch) }
}

// With a train in hand, `go` pushes it, pulls it back or turns it, depending on the way it faces.
pub type Move = go(Direction) | grab | release | unhook(count: Int)

pub type Event =
  | joined(behind: Train, ahead: Train)
  | unhooked(behind: Train, ahead: Train)
  | returned(Train)
  | lost(Train)

pub table Refusal | message: Str {
  edge_of_lot     | "that's the edge of the lot"
  blocked         | "a cart is in the way, and you can only join one that faces the same way, from behind"
  no_room_to_turn | "there's no room to turn, since a train sweeps a square as wide as it is long"
  hands_full      | "you're already holding a train"
  empty_handed    | "you aren't holding a train"
  no_handle       | "there's no rear cart on your square"
  not_yours       | "the rear cart isn't yours, so you can only take that train from behind"
  empty_part      | "each part needs at least one cart"
}

pub fn Lot.new(take loose: List<Train>, attendants: Attendants) -> Lot {
  require every letter in letters_of(loose) {
    loose.sum(train => train.carts.count(cart => cart.letter == letter)) == 1
  }

  require are_parked_apart(loose)
  require attendants.you.is_in_lot() and attendants.computer.is_in_lot()
  require every train in loose {
    (not train.is_held_by(:you) or train.rear == attendants.you)
      and (not train.is_held_by(:computer) or train.rear == attendants.computer)
  }

  Lot { letters: letters_of(loose), loose, returned: [], lost: [], attendants }
}

fn are_parked_apart(group: [Train]) -> Bool {
  claim result == every one in 0..group.size {
    group[one].patch().is_paved() and is_vacant(group, group[one].patch(), one)
  }

  for index, train in group {
    if not train.area().is_in_lot() or not is_clear(group, train.area(), index) { return false }
  }

  true
}

fn letters_of(group: [Train]) -> List<Char> {
  claim result.size == total(group)

  group.flat_map(train => train.carts.map(cart => cart.letter))
}

pub fn count_carts(group: [Train]) -> Int {
  claim result == total(group)

  group.sum(train => train.size())
}

pub fn Lot.spot_of(self, player: Player) -> Spot {
  claim result == match player {
    :you => @attendants.you
    :computer => @attendants.computer
  }

  @attendants.spot_of(player)
}

// Returns a position in `loose`.
pub fn Lot.find_held(self, player: Player) -> Int? {
  claim match result {
    some(index) => 0 <= index < @loose.size and @loose[index].is_held_by(player)
    none => every train in @loose { not train.is_held_by(player) }
  }

  @loose.find_where(train => train.is_held_by(player))
}

// In dollars.
pub fn Lot.earnings(self, player: Player) -> Int {
  claim result == rules.money(self, player)

  @returned.sum(train => if train.owner() == player { train.worth() } else { 0 })
}

pub fn Lot.play(edit self, player: Player, move: Move) -> Event? {
  claim succeeds == rules.allows(old self, player, move)
  claim if succeeds { rules.is_outcome(old self, player, move, self, result) }
  claim if fails { identical(self, old self) }

  // A train whose rear cart isn't the player's is left as it was, unless it's a stray that they
  // grab where it stands, or they join it from behind with a train of their own.
  claim if succeeds {
    every train in old @loose {
      train.carts[0].owner == player
        or @loose.has(train)
        or (move is :grab and train.carts[0].owner is none and @loose.has(train.grabbed(player)))
        or (result is some(:joined(behind, ahead))
          and ahead == train
          and behind.carts[0].owner == player)
    }
  }

  // No move pays the rival, takes their money or puts a cart in the river.
  claim rules.money(self, player.rival()) == rules.money(old self, player.rival())
  claim @lost == old @lost

  // The mover is paid for a train that they return, and for nothing else.
  claim if succeeds and result is some(:returned(train)) {
    train.carts[0].owner == player
      and @returned == old @returned + [train]
      and rules.money(self, player) == rules.money(old self, player) + rules.pay(train, player)
  } else {
    @returned == old @returned
  }

  // Nested carts part only where the mover unhooks the train that they hold.
  claim every behind: Char {
    every ahead: Char {
      if rules.is_nested(old self, behind, ahead) {
        rules.is_nested(self, behind, ahead)
          or (move is :unhook(count) and rules.is_cut(old self, player, count, behind, ahead))
      }
    }
  }

  // Unhooking changes no score, and leaves each cart on its square and facing the same way.
  claim if move is :unhook(_) {
    @returned == old @returned and every train in old @loose {
      every place in 0..train.carts.size { rules.is_in_place(train, place, @loose) }
    }
  }

  // No move returns a train that's too long, and only unhooking it makes it one that isn't.
  claim every train in old @loose {
    if train.is_too_long() and not (move is :unhook(_) and train.is_held_by(player)) {
      rules.is_still_too_long(train, @loose)
    }
  }

  // No move shifts the rival.
  claim @spot_of(player.rival()) == (old self).spot_of(player.rival())

  match move {
    :go(direction) => {
      if @find_held(player) is some(index) { return @steer(player, index, direction) }
      @walk(player, direction)
    }
    :grab => @grab(player)
    :release => @release(player)
    :unhook(count) => return @unhook(player, count)
  }

  none
}

// Makes the move on a copy. Returns none if the rules refuse it.
pub fn Lot.try_move(self, player: Player, move: Move) -> Lot? {
  claim (result is not none) == rules.allows(self, player, move)
  claim if result is some(after) { after == rules.after_move(self, player, move).0 }

  var next = self
  _ = next.play(player, move) catch _ { return none }
  next
}

// Every unattended train slides one square downhill, whichever way it faces. The lowest goes
// first, so a train is never held up by one that's about to roll out of its way.
pub fn Lot.roll(edit self) -> List<Event> {
  claim terminates
  claim never panics

  // Nobody is moved, or handed a train.
  claim @attendants == old @attendants
  claim every train in @loose { not train.is_held or (old @loose).has(train) }

  // A held train stays put, and any other rolls one square unless a cart is in its way.
  claim every train in old @loose {
    if train.is_held {
      rules.has_stayed(train, @loose, result)
    } else {
      rules.has_rolled(train, @loose, result)
    }
  }

  // Nothing else happens.
  claim every train in @loose { rules.is_accounted_for(train, old @loose, result) }
  claim every event in result {
    any train in old @loose { not train.is_held and rules.is_caused_by(train, event) }
  }

  claim rules.is_announced(old self, self, result)
  claim every player: Player {
    rules.money(self, player)
      == rules.money(old self, player)
        + (old @loose).sum(train => rules.pay_from_roll(train, player))
  }

  queue = rolling_queue(self)
  var events = List<Event>()
  for done, rolling in queue {
    invariant is_rolled_up_to(done, queue, old self, self, events)

    index = @loose.find_where(train => train.rear == rolling.rear)
      else panic("a train stays where it is until it's its turn to roll")
    prove @loose[index] == rolling
    spec was = self
    event = @roll_train(index)
    proof step_rolls_one_more(done, queue, old self, was, self, events, event)
    if event is some(news) { events.push(news) }
  }

  events
}

// The attendants wheel in the trains that they hold, and then the rest roll.
pub fn Lot.close(edit self) -> List<Event> {
  claim terminates
  claim @loose.is_empty() and @attendants == old @attendants
  claim result.size == (old @loose).size
  claim rules.are_closing_exits(rules.closing_order(old @loose), result)
  claim rules.is_announced(old self, self, result)

  // One rule pays both attendants, and it counts each train once.
  claim every player: Player {
    rules.money(self, player)
      == rules.money(old self, player)
        + (old @loose).sum(train => rules.pay_at_closing(train, player))
  }

  // A train that's too long is never returned, and nobody loses any other that's in their hand.
  claim every train in old @loose {
    if train.is_too_long() {
      any event in result { event is :lost(gone) and gone.carts == train.carts }
    } else if train.is_held {
      any event in result { event is :returned(gone) and gone.carts == train.carts }
    }
  }

  yours = @wheel_in(:you)
  prove rules.wheeled_by(@loose, :computer) == rules.wheeled_by(old @loose, :computer)
  theirs = @wheel_in(:computer)
  prove @loose == (old @loose).filter(train => not rules.is_wheeled_in(train)) by {
    both_wheel_in(old @loose)
  }

  prove rules.is_announced(old self, self, yours + theirs)
  prove every player: Player {
    @loose.sum(train => rules.pay_at_closing(train, player))
      == @loose.sum(train => rules.pay_at_bank(train, player))
  } by {
    sum_same(
      @loose,
      train => rules.pay_at_closing(train, player),
      train => rules.pay_at_bank(train, player),
    )
  }

  events = yours + theirs + @roll_out()
  proof every_train_leaves(old @loose, events)
  events
}

// Returns the player's train from wherever it stands. One that's too long is never returned, so
// it's left to roll.
fn Lot.wheel_in(edit self, player: Player) -> List<Event> {
  claim @attendants == old @attendants
  claim @loose == (old @loose).filter(train => not rules.is_wheeled_by(train, player))
  claim rules.are_closing_exits(rules.wheeled_by(old @loose, player), result)
  claim rules.is_announced(old self, self, result)
  claim every paid: Player {
    rules.money(self, paid) + @loose.sum(train => rules.pay_at_closing(train, paid))
      == rules.money(old self, paid) + (old @loose).sum(train => rules.pay_at_closing(train, paid))
  }

  index = @find_held(player) else return []
  if @loose[index].is_too_long() { return [] }
  train = @loose.remove(index).released()
  prove every paid: Player {
    rules.pay(train, paid) == rules.pay_at_closing((old @loose)[index], paid)
  }

  @returned.push(train)
  [:returned(train)]
}

// The attendants let go, and everything rolls over the bank. Trains that all roll at once never
// meet, so each one's fate is settled by where it stands.
fn Lot.roll_out(edit self) -> List<Event> {
  claim terminates
  claim @loose.is_empty()
  claim result.size == (old @loose).size
  claim every index, event in result { rules.is_exit((old @loose)[index], event) }
  claim rules.is_announced(old self, self, result)
  claim every player: Player {
    rules.money(self, player)
      == rules.money(old self, player) + (old @loose).sum(train => rules.pay_at_bank(train, player))
  }

  var events = List<Event>()
  while not @loose.is_empty() {
    invariant events.size <= (old @loose).size and @loose == (old @loose)[events.size..]
    invariant every index, event in events { rules.is_exit((old @loose)[index], event) }
    invariant rules.is_announced(old self, self, events)
    invariant every player: Player {
      rules.money(self, player)
        == rules.money(old self, player)
          + (old @loose)[..events.size].sum(train => rules.pay_at_bank(train, player))
    }

    events.push(@leave(0))
  }

  events
}

// The unattended trains, in the order that they roll.
fn rolling_queue(lot: Lot) -> List<Train> {
  claim terminates
  claim never panics
  claim is_queue_of(lot.loose, result)

  var queue = lot.loose.filter(train => not train.is_held)
  prove every train in queue { train.patch().is_paved() }
  queue.sort_by(train => rolling_order(train))
  proof sorting_makes_queue(lot, queue)
  queue
}

// The lowest comes first, and then the one that's furthest west.
fn rolling_order(train: Train) -> (Int, Int) {
  proved require train.patch().is_paved()
  claim never panics

  (-train.area().bottom, train.rear.column)
}

fn Lot.roll_train(edit self, index: Int) -> Event? {
  proved require 0 <= index < @loose.size and not @loose[index].is_held
  claim terminates
  claim never panics
  claim @attendants == old @attendants
  claim every train in @loose { not train.is_held or (old @loose).has(train) }
  claim is_step((old @loose)[index], old @loose, @loose, result)
  claim rules.is_announced(old self, self, events_of(result))
  claim every player: Player {
    rules.money(self, player)
      == rules.money(old self, player) + rules.pay_from_roll((old @loose)[index], player)
  }

  train = @loose[index]
  if train.is_at_bank() { return @leave(index) }
  if train.facing == :south and @find_ahead(index) is some(ahead) { return @join(index, ahead) }

  moved = train.shifted(:south)
  if is_clear(@loose, moved.area(), index) { @loose[index] = moved }
  none
}

fn Lot.walk(edit self, player: Player, direction: Direction) {
  proved require @find_held(player) is none

  spot = @spot_of(player).toward(direction)
  if not spot.is_in_lot() { fail Refusal.edge_of_lot }
  @attendants.place(player, spot)
}

fn Lot.grab(edit self, player: Player) {
  if @find_held(player) is not none { fail Refusal.hands_full }
  spot = @spot_of(player)
  index = @loose.find_where(train => train.rear == spot) else fail Refusal.no_handle
  if @loose[index].owner() == player.rival() { fail Refusal.not_yours }
  @loose[index] = @loose[index].grabbed(player)
}

fn Lot.release(edit self, player: Player) {
  index = @find_held(player) else fail Refusal.empty_handed
  @loose[index] = @loose[index].released()
}

fn Lot.unhook(edit self, player: Player, count: Int) -> Event {
  index = @find_held(player) else fail Refusal.empty_handed
  if not (0 < count < @loose[index].size()) { fail Refusal.empty_part }
  (behind, ahead) = @loose[index].unhooked(count)
  @loose[index] = behind
  @loose.push(ahead)
  :unhooked(behind, ahead)
}

fn Lot.steer(edit self, player: Player, index: Int, direction: Direction) -> Event? {
  proved require 0 <= index < @loose.size and @loose[index].is_held_by(player)
  claim succeeds == rules.allows_steering(old self, index, direction)
  claim if succeeds {
    rules.is_steered(old self, player, index, direction, self, result)
  }

  train = @loose[index]
  if direction == train.facing {
    if train.is_at_bank() and train.is_aimed_at_bay() { return @leave(index) }
    if @find_ahead(index) is some(ahead) { return @join(index, ahead) }
  } else if direction != grid.opposite(train.facing) {
    room = train.turning_room(direction)
    if not room.is_in_lot() or not is_clear(@loose, room, index) { fail Refusal.no_room_to_turn }
    prove train.turned(direction).patch().is_paved()  // It ends up inside the room that it swept.
    @loose[index] = train.turned(direction)
    return none
  }

  moved = train.shifted(direction)
  if not moved.area().is_in_lot() { fail Refusal.edge_of_lot }
  if not is_clear(@loose, moved.area(), index) { fail Refusal.blocked }
  @attendants.place(player, moved.rear)
  @loose[index] = moved
  none
}

// Whether no train is in the area, apart from the one that's about to move.
fn is_clear(group: [Train], area: Area, mover: Int) -> Bool {
  claim result == is_vacant(group, area.patch(), mover)

  for index, train in group {
    if index != mover and train.area().overlaps(area) { return false }
  }

  true
}

fn Lot.find_ahead(self, index: Int) -> Int? {
  proved require 0 <= index < @loose.size
  claim never panics

  @loose.find_where(ahead => @loose[index].can_join(ahead))
}

fn Lot.join(edit self, index: Int, ahead_index: Int) -> Event {
  proved require 0 <= index < @loose.size and 0 <= ahead_index < @loose.size
  proved require @loose[index].is_right_behind(@loose[ahead_index])
  claim rules.is_join(old @loose, (old @loose)[index], (old @loose)[ahead_index], @loose)

  behind = @loose[index]
  ahead = @loose[ahead_index]
  @loose[index] = behind.joined(ahead)
  _ = @loose.remove(ahead_index)
  :joined(behind, ahead)
}

// Takes a train over the bank, all in one piece.
fn Lot.leave(edit self, index: Int) -> Event {
  proved require 0 <= index < @loose.size
  claim @loose == (old @loose).without(index) and rules.is_exit((old @loose)[index], result)
  claim rules.is_announced(old self, self, [result])
  claim every player: Player {
    rules.money(self, player)
      == rules.money(old self, player) + rules.pay_at_bank((old @loose)[index], player)
  }

  train = @loose.remove(index).released()
  if train.is_aimed_at_bay() {
    @returned.push(train)
    :returned(train)
  } else {
    @lost.push(train)
    :lost(train)
  }
}
