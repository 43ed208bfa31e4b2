// Everything that's in the parking lot, and the rules for moving it.

import ./grid { Area, Direction, Spot }
import ./trains { Player, Train }

// Attendants squeeze past everything, so they may share a square with a cart or with each other.
// One who holds a train stands on its rear cart.
pub data Attendants { you: Spot, computer: Spot }

pub type Lot {
  pub readonly letters: List<Char>,  // The carts that the game began with.
  pub readonly loose: List<Train>,
  pub readonly returned: List<Train>,
  pub readonly lost: List<Train>,
  attendants: Attendants,
}

pub type Move = go(Direction) | grab | release

pub table Refusal | message: Str {
  edge_of_lot     | "that's the edge of the lot"
  hands_full      | "you're already holding a train"
  empty_handed    | "you aren't holding a train"
  no_handle       | "there's no rear cart on your square"
  not_yours       | "the rear cart isn't yours, so you can only take that train from behind"
}

pub fn Lot.new(take loose: List<Train>, attendants: Attendants) -> Lot {
  letters = loose.flat_map(train => train.carts.map(cart => cart.letter))
  Lot { letters, loose, returned: [], lost: [], attendants }
}

pub fn Lot.spot_of(self, player: Player) -> Spot {
  if player == :you { @attendants.you } else { @attendants.computer }
}

// Returns a position in `loose`.
pub fn Lot.find_held(self, player: Player) -> Int? {
  @loose.find_where(train => train.is_held_by(player))
}

pub fn Lot.play(edit self, player: Player, move: Move) {
  match move {
    :go(direction) => @walk(player, direction)
    :grab => @grab(player)
    :release => @release(player)
  }
}

fn Lot.stand(edit self, player: Player, spot: Spot) {
  if player == :you { @attendants.you = spot } else { @attendants.computer = spot }
}

fn Lot.walk(edit self, player: Player, direction: Direction) {
  if @find_held(player) is not none { fail Refusal.hands_full }
  spot = @spot_of(player).toward(direction)
  if not spot.is_in_lot() { fail Refusal.edge_of_lot }
  @stand(player, spot)
}

fn Lot.grab(edit self, player: Player) {
  if @find_held(player) is not none { fail Refusal.hands_full }
  spot = @spot_of(player)
  index = @loose.find_where(train => train.rear == spot) else fail Refusal.no_handle
  if @loose[index].owner() == player.rival() { fail Refusal.not_yours }
  @loose[index] = @loose[index].grabbed(player)
}

fn Lot.release(edit self, player: Player) {
  index = @find_held(player) else fail Refusal.empty_handed
  @loose[index] = @loose[index].released()
}
