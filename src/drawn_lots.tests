// Made-up positions. A seed always gives the same one.

import random
import ./grid { Direction, Spot }
import ./helpers { at, lot_of, rear_squares, stray }
import ./lots { Attendants, Lot }
import ./trains { Player, Train }

const letters = "ABCDEFGHIJKLMNOP"

// The player holds a train of up to eight carts, and shorter strays are strewn all over the lot.
pub fn crowded_lot(seed: Int, player: Player) -> Lot {
  var rng = random.new(seed), loose = List<Train>()
  while lots.count_carts(loose) < letters.size {
    longest = if loose.is_empty() { 8 } else { 3 }
    loose.push(draw_stray(edit rng, loose, longest, anywhere))
  }

  loose[0] = loose[0].grabbed(player)
  lot_of(loose)
}

// Up to five trains close together, so that captures are common. The attendants stand on the first
// two, and usually hold them.
pub fn contested_lot(seed: Int) -> Lot {
  var rng = random.new(seed), loose = List<Train>()
  center = at(2 + rng.below(5), 2 + rng.below(8))
  count = 2 + rng.below(4)
  while loose.size < count and lots.count_carts(loose) < letters.size {
    longest = if loose.size < 2 { 7 } else { 3 }
    var train = draw_stray(edit rng, loose, longest, (edit dice, _) => near(edit dice, center))
    if Player.all.get(loose.size) is some(player) {
      train = train.grabbed(player)
      if not rng.chance(0.85) { train = train.released() }
    }

    loose.push(train)
  }

  Lot.new(loose, Attendants { you: loose[0].rear, computer: loose[1].rear })
}

// Draws a stray from the letters that are left, again and again until it fits beside the others.
// `place` chooses the rear square and the facing for a train of a given size.
fn draw_stray(
  edit rng: random.Rng,
  others: [Train],
  longest: Int,
  place: fn(edit random.Rng, Int) -> (Spot, Direction),
) -> Train {
  unused = letters[lots.count_carts(others)..]
  loop {
    size = min(1 + rng.below(longest), unused.size)
    (rear, facing) = place(edit rng, size)
    train = stray(unused[..size], rear, facing)
    if train.area().is_in_lot() and not others.any(other => other.area().overlaps(train.area())) {
      return train
    }
  }
}

fn anywhere(edit rng: random.Rng, size: Int) -> (Spot, Direction) {
  facing = Direction.all[rng.below(Direction.all.size)]
  squares = rear_squares(size, facing)
  (squares[rng.below(squares.size)], facing)
}

fn near(edit rng: random.Rng, center: Spot) -> (Spot, Direction) {
  rear = at(center.column - 2 + rng.below(5), center.row - 2 + rng.below(5))
  (rear, Direction.all[rng.below(Direction.all.size)])
}
