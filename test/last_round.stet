// Times the last hint, which includes searching for the computer's last turn, in the positions that
// take longest. The built program can't be started from a position, so this calls the game's code.

import error
import /src/endgame
import /src/games
import /src/grid { Direction, Spot }
import /src/lots { Attendants, Lot }
import /src/trains { Train }

// A reply has a second, and a script isn't optimized, so it runs at under half the game's speed.
const time_limit = 2s

// The letters run from the rear cart to the nose.
fn train(letters: Str, column: Int, row: Int, facing: Direction) -> Train {
  claim result.rear == Spot { column, row } and result.facing == facing

  cart = Train.stray(Char(letters[0]), Spot { column, row }, facing)
  if letters.size == 1 { return cart }
  ahead = cart.rear.toward(facing)
  cart.joined(train(letters[1..], ahead.column, ahead.row, facing))
}

fn time_hint(yours: Train, computers: Train, others: List<Train> = []) {
  require yours.owner() is none and computers.owner() is none

  loose: List<Train> = [yours.grabbed(:you), computers.grabbed(:computer)]
  lot = Lot.new(loose + others, Attendants { you: yours.rear, computer: computers.rear })
  start = Clock.monotonic()
  moves = endgame.safest_turn(lot, games.moves_per_turn)
  took = Clock.monotonic() - start
  Console.print("{moves} took {took}")
  if took >= time_limit { fail error.other("the hint took too long") }
}

fn main() {
  // Long trains have the most ways to be unhooked.
  time_hint(train("ABCDEFGH", 0, 3, :east), train("IJKLMNOP", 0, 8, :east))
  time_hint(train("ABCDEFGHIJK", 2, 10, :north), train("LMNOP", 8, 5, :west))

  // These were found by changing made-up lots a little at a time, so as to make the search harder.
  time_hint(train("ABCDEFG", 7, 6, :north), train("HIJKLMNO", 7, 11, :west), [
    train("P", 5, 6, :east),
  ])
  time_hint(train("ABCD", 3, 10, :west), train("EFGHIJKLMNO", 7, 10, :north), [
    train("P", 3, 8, :south),
  ])
  time_hint(train("AB", 5, 10, :east), train("CDEFGHIJKLM", 1, 10, :north), [
    train("NO", 7, 10, :east),
    train("P", 5, 8, :south),
  ])
}
