// Short ways to set up a position, and to find out what can come of one.

import ./games { Game }
import ./grid { Direction, Spot }
import ./lots { Attendants, Lot, Move, Refusal }
import ./trains { Player, Train }

pub fn at(column: Int, row: Int) -> Spot { Spot { column, row } }

// The letters run from the rear cart to the nose.
pub fn stray(letters: Str, rear: Spot, facing: Direction) -> Train {
  names = letters.char_list()
  var train = Train.stray(names[0], rear, facing)
  for place in 1..names.size {
    train = train.joined(Train.stray(names[place], rear.toward(facing, place), facing))
  }

  train
}

pub fn held(player: Player, letters: Str, rear: Spot, facing: Direction) -> Train {
  stray(letters, rear, facing).grabbed(player)
}

pub fn released(player: Player, letters: Str, rear: Spot, facing: Direction) -> Train {
  held(player, letters, rear, facing).released()
}

// An attendant who holds none of the trains stands in a top corner.
pub fn lot_of(loose: [Train]) -> Lot {
  you = loose.first_where(train => train.is_held_by(:you))?.rear else at(0, 0)
  computer = loose.first_where(train => train.is_held_by(:computer))?.rear else at(8, 0)
  Lot.new(loose, Attendants { you, computer })
}

pub fn first_round_of(loose: [Train]) -> Game { Game.new(lot_of(loose)) }

pub fn last_round_of(loose: [Train]) -> Game { games.in_last_round(lot_of(loose)) }

// Every move, with these counts for unhooking. The tests don't use the searches' own list, since a
// move that was left out of that would then be left out of both.
pub fn moves_with_counts(fewest: Int, most: Int) -> List<Move> {
  others: List<Move> = [:grab, :release, :go(:north), :go(:east), :go(:south), :go(:west)]
  others + List.filled_by(most - fewest + 1, n => Move.unhook(fewest + n))
}

// A train has to fit in the lot, so it has twelve carts at most, and keeps one. 0 is always
// refused.
pub const every_move: List<Move> = moves_with_counts(0, 11)

// Checks that the rules refuse your move for this reason, and that it changes nothing.
pub fn expect_refused(lot: Lot, move: Move, reason: Refusal) {
  var after = lot
  expect after.play(:you, move) fails Refusal(given) and given == reason
  expect after == lot
}

// Whether any moves would return a held train without unhooking it, with no other cart in the lot.
pub fn can_be_returned(train: Train) -> Bool {
  owner = train.owner() else panic("a held train has an owner")
  var seen = Set<Lot>(), waiting: List<Lot> = [lot_of([train])]
  while waiting.pop() is some(lot) {
    if lot.earnings(owner) > 0 { return true }
    for direction in Direction.all {
      var next = lot
      _ = next.play(owner, :go(direction)) catch _ { continue }
      if seen.add(next) { waiting.push(next) }
    }
  }

  false
}

// The squares where a train of this size could have its rear cart.
pub fn rear_squares(size: Int, facing: Direction) -> List<Spot> {
  List
    .filled_by(grid.width * grid.height, n => at(n % grid.width, n / grid.width))
    .filter(rear => rear.toward(facing, size - 1).is_in_lot())
}
