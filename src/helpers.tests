// Short ways to set up a position.

import ./grid { Direction, Spot }
import ./lots { Attendants, Lot }
import ./trains { Player, Train }

pub fn at(column: Int, row: Int) -> Spot { Spot { column, row } }

// The letters run from the rear cart to the nose.
pub fn stray(letters: Str, rear: Spot, facing: Direction) -> Train {
  names = letters.char_list()
  var train = Train.stray(names[0], rear, facing)
  for place in 1..names.size {
    train = train.joined(Train.stray(names[place], rear.toward(facing, place), facing))
  }

  train
}

pub fn held(player: Player, letters: Str, rear: Spot, facing: Direction) -> Train {
  stray(letters, rear, facing).grabbed(player)
}

pub fn released(player: Player, letters: Str, rear: Spot, facing: Direction) -> Train {
  held(player, letters, rear, facing).released()
}

// An attendant who holds none of the trains stands in a top corner.
pub fn lot_of(loose: [Train]) -> Lot {
  you = loose.first_where(train => train.is_held_by(:you))?.rear else at(0, 0)
  computer = loose.first_where(train => train.is_held_by(:computer))?.rear else at(8, 0)
  Lot.new(loose, Attendants { you, computer })
}
