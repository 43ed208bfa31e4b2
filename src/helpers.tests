// Short ways to set up a position, and to find out what can come of one.

import ./grid { Direction, Spot }
import ./lots { Attendants, Lot }
import ./trains { Player, Train }

pub fn at(column: Int, row: Int) -> Spot { Spot { column, row } }

// The letters run from the rear cart to the nose.
pub fn stray(letters: Str, rear: Spot, facing: Direction) -> Train {
  names = letters.char_list()
  var train = Train.stray(names[0], rear, facing)
  for place in 1..names.size {
    train = train.joined(Train.stray(names[place], rear.toward(facing, place), facing))
  }

  train
}

pub fn held(player: Player, letters: Str, rear: Spot, facing: Direction) -> Train {
  stray(letters, rear, facing).grabbed(player)
}

pub fn released(player: Player, letters: Str, rear: Spot, facing: Direction) -> Train {
  held(player, letters, rear, facing).released()
}

// An attendant who holds none of the trains stands in a top corner.
pub fn lot_of(loose: [Train]) -> Lot {
  you = loose.first_where(train => train.is_held_by(:you))?.rear else at(0, 0)
  computer = loose.first_where(train => train.is_held_by(:computer))?.rear else at(8, 0)
  Lot.new(loose, Attendants { you, computer })
}

// Whether any moves would return a held train without unhooking it, with no other cart in the lot.
pub fn can_be_returned(train: Train) -> Bool {
  owner = train.owner() else panic("a held train has an owner")
  var seen = Set<Lot>(), waiting: List<Lot> = [lot_of([train])]
  while waiting.pop() is some(lot) {
    if lot.earnings(owner) > 0 { return true }
    for direction in Direction.all {
      var next = lot
      _ = next.play(owner, :go(direction)) catch _ { continue }
      if seen.add(next) { waiting.push(next) }
    }
  }

  false
}

// The squares where a train of this size could have its rear cart.
pub fn rear_squares(size: Int, facing: Direction) -> List<Spot> {
  List
    .filled_by(grid.width * grid.height, n => at(n % grid.width, n / grid.width))
    .filter(rear => rear.toward(facing, size - 1).is_in_lot())
}
