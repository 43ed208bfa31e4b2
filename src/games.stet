// Turns, rounds and the end of the game.

import random
import ./grid { Direction, Spot }
import ./lots { Attendants, Event, Lot, Move }
import ./rules
import ./trains { Player, Train }

pub const moves_per_turn = 5
pub const last_round = 16

const letters = "ABCDEFGHIJKLMNOP"
const rows_with_carts = 7

pub type Game {
  pub readonly lot: Lot,
  pub readonly round: Int = 1,
  pub readonly turn: Player = :you,
  pub readonly moves_left: Int = moves_per_turn,
}
  claim 1 <= @round <= last_round
  claim 0 <= @moves_left <= moves_per_turn
  // A round is only begun if there's a cart left to play for, whatever ends the game.
  claim every method {
    if @lot.loose.is_empty() { @round == old @round }
  }

// Counts the turns until closing time, including this one.
spec fn turns_left(game: Game) -> Int {
  claim 1 <= result <= 2 * last_round

  2 * (last_round - game.round) + if game.turn == :you { 2 } else { 1 }
}

pub type OutOfMoves {}

pub fn Game.new(take lot: Lot) -> Game {
  claim result.lot == old lot
  claim result.round == 1 and result.turn == :you and result.moves_left == 5

  Game { lot }
}

// Scatters the carts over the upper part of the lot.
pub fn deal(seed: Int) -> Game {
  var rng = random.new(seed), spots = List<Spot>(), loose = List<Train>()
  for row in 0..rows_with_carts {
    for column in 0..grid.width { spots.push(Spot { column, row }) }
  }

  names = letters.char_list()
  for index, spot in rng.sample(spots, names.size) {
    loose.push(Train.stray(names[index], spot, Direction.all[rng.below(Direction.all.size)]))
  }

  attendants = Attendants { you: Spot { column: 2, row: 3 }, computer: Spot { column: 6, row: 3 } }
  Game.new(Lot.new(loose, attendants))
}

pub fn Game.is_over(self) -> Bool {
  claim result == (lots.total(@lot.returned) + lots.total(@lot.lost) == @lot.letters.size)

  @lot.loose.is_empty()
}

// Returns none for a tie.
pub fn Game.leader(self) -> Player? {
  claim every player: Player {
    (result == player) == (@lot.earnings(player) > @lot.earnings(player.rival()))
  }

  lead = @lot.earnings(:you) - @lot.earnings(:computer)
  if lead > 0 { :you } else if lead < 0 { :computer } else { none }
}

// Makes one move for whoever has the turn.
pub fn Game.play(edit self, move: Move) -> Event? {
  claim terminates
  claim never panics
  claim succeeds == (old @moves_left > 0 and rules.after_move(old @lot, old @turn, move) succeeds)
  claim if succeeds {
    (@lot, result) == rules.after_move(old @lot, old @turn, move)
  }

  claim if fails { identical(self, old self) } else { @moves_left == old @moves_left - 1 }
  claim @turn == old @turn and @round == old @round
  claim turns_left(self) == turns_left(old self)

  if @moves_left == 0 { fail OutOfMoves {} }
  event = @lot.play(@turn, move)
  @moves_left -= 1
  event
}

// A round is your turn and then the computer's. Returns what the slope or closing time did.
pub fn Game.end_turn(edit self) -> List<Event> {
  claim terminates
  claim never panics
  claim @lot.loose.is_empty() or turns_left(self) < turns_left(old self)

  // The numbers are written out, so that a slip in a constant can't change the claims too.
  claim @turn != old @turn and @moves_left == 5
  claim if old @turn == :you {
    @round == old @round and @lot == old @lot and result.is_empty()
  } else if old @round < 16 {
    (@lot, result) == rules.after_roll(old @lot)
      and @round == if @lot.loose.is_empty() { old @round } else { old @round + 1 }
  } else {
    @round == 16 and (@lot, result) == rules.after_closing(old @lot)
  }

  // A train that's too long stays so, until it's lost in the river.
  claim every train in old @lot.loose {
    if train.is_too_long() {
      rules.is_still_too_long(train, @lot.loose)
        or any event in result { event is :lost(gone) and gone.carts == train.carts }
    }
  }

  @turn = @turn.rival()
  @moves_left = moves_per_turn
  if @turn == :computer { return [] }
  if @round == last_round { return @lot.close() }
  events = @lot.roll()
  if not @is_over() { @round += 1 }
  events
}
