import ./helpers { at, first_round_of, stray }

test "a deal is sixteen strays on squares of their own" (seed: Int) {
  lot = deal(seed).lot
  expect lot == deal(seed).lot
  expect Set.of(lot.letters).size == 16 and Set.of(lot.loose.map(train => train.rear)).size == 16
  expect lot.loose.all(train => train.owner() is none and train.rear.is_in_lot())
}

test "a turn has five moves, and a refused one isn't counted" {
  var game = first_round_of([stray("A", at(4, 4), :east)])
  expect game.play(:grab) fails lots.Refusal(_)
  for _ in 0..5 { _ = game.play(:go(:south)) }
  expect game.play(:go(:south)) fails OutOfMoves {}
  expect game.lot.spot_of(:you) == at(0, 5)
}

test "the carts roll once both attendants have had a turn" {
  var game = first_round_of([stray("A", at(4, 4), :east)])
  _ = game.end_turn()
  expect game.turn == :computer and game.round == 1 and game.lot.loose[0].rear == at(4, 4)
  _ = game.end_turn()
  expect game.turn == :you and game.round == 2 and game.lot.loose[0].rear == at(4, 5)
}

// Other modules' tests can't set the round themselves.
pub fn in_last_round(lot: Lot) -> Game { Game { lot, round: last_round } }
