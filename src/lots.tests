import ./helpers { at, held, lot_of, released, stray }

fn expect_refused(lot: Lot, move: Move, reason: Refusal) {
  var after = lot
  expect after.play(:you, move) fails Refusal(given) and given == reason
  expect after == lot
}

test "an attendant walks past carts, but not out of the lot" {
  var lot = lot_of([stray("A", at(1, 0), :south)])
  expect_refused(lot, :go(each(:north, :west)), :edge_of_lot)
  for _ in 0..8 { lot.play(:you, :go(:east)) }
  expect lot.spot_of(:you) == lot.spot_of(:computer)
  expect lot.loose == [stray("A", at(1, 0), :south)]
}

test "a grabbed stray stays yours after you release it" {
  var lot = lot_of([stray("AB", at(0, 0), :south)])
  expect_refused(lot, :release, :empty_handed)
  lot.play(:you, :grab)
  expect lot.loose[0].is_held_by(:you)
  expect_refused(lot, :grab, :hands_full)

  lot.play(:you, :release)
  expect lot.loose[0].owner() == :you and not lot.loose[0].is_held
  lot.play(:you, :grab)
  expect lot.loose[0].is_held_by(:you)
}

test "a train can be grabbed only by its rear cart, and not if that's the rival's" {
  expect_refused(lot_of([stray("AB", at(1, 0), :west)]), :grab, :no_handle)
  expect_refused(lot_of([released(:computer, "A", at(0, 0), :east)]), :grab, :not_yours)
  expect_refused(lot_of([held(:computer, "A", at(0, 0), :east)]), :grab, :not_yours)
}
