import ./helpers { at, expect_refused, held, lot_of, released, stray }

test "an attendant walks past carts, but not out of the lot" {
  var lot = lot_of([stray("A", at(1, 0), :south)])
  expect_refused(lot, :go(each(:north, :west)), :edge_of_lot)
  for _ in 0..8 { _ = lot.play(:you, :go(:east)) }
  expect lot.spot_of(:you) == lot.spot_of(:computer)
  expect lot.loose == [stray("A", at(1, 0), :south)]
}

test "a grabbed stray stays yours after you release it" {
  var lot = lot_of([stray("AB", at(0, 0), :south)])
  expect_refused(lot, :release, :empty_handed)
  _ = lot.play(:you, :grab)
  expect lot.loose[0].is_held_by(:you)
  expect_refused(lot, :grab, :hands_full)

  _ = lot.play(:you, :release)
  expect lot.loose[0].owner() == :you and not lot.loose[0].is_held
  _ = lot.play(:you, :grab)
  expect lot.loose[0].is_held_by(:you)
}

test "a train can be grabbed only by its rear cart, and not if that's the rival's" {
  expect_refused(lot_of([stray("AB", at(1, 0), :west)]), :grab, :no_handle)
  expect_refused(lot_of([released(:computer, "A", at(0, 0), :east)]), :grab, :not_yours)
  expect_refused(lot_of([held(:computer, "A", at(0, 0), :east)]), :grab, :not_yours)
}

test "a held train is pushed forward and pulled back, and its attendant goes with it" {
  var lot = lot_of([held(:you, "AB", at(3, 3), :east)])
  expect lot.play(:you, :go(:east)) is none
  expect lot == lot_of([held(:you, "AB", at(4, 3), :east)])
  expect lot.play(:you, :go(:west)) is none
  expect lot == lot_of([held(:you, "AB", at(3, 3), :east)])
}

test "a push into the back of the rival's train captures all of it" {
  theirs = held(:computer, "BCD", at(4, 3), :east)
  var lot = lot_of([theirs, held(:you, "A", at(3, 3), :east)])
  expect lot.play(:you, :go(:east)) is some(:joined(_, ahead)) and ahead == theirs
  expect lot.loose.size == 1 and lot.loose[0].is_held_by(:you)
  expect lot.loose[0].carts.map(cart => cart.letter) == ['A', 'B', 'C', 'D']
  expect lot.find_held(:computer) is none and lot.spot_of(:computer) == at(4, 3)
}

test "any other bump is refused" {
  yours = held(:you, "A", at(3, 3), :east)
  expect_refused(
    lot_of([yours, stray("B", at(4, 3), each(:north, :south, :west))]),
    :go(:east),
    :blocked,
  )
  expect_refused(lot_of([yours, stray("B", at(2, 3), :east)]), :go(:west), :blocked)
}

test "a turn needs its whole square" {
  yours = held(:you, "ABC", at(3, 3), :east)
  var lot = lot_of([yours, stray("D", at(each(3..=5), each(4..=5)), :south)])
  expect_refused(lot, :go(:south), :no_room_to_turn)
  expect lot.play(:you, :go(:north)) is none
  expect lot.loose[0] == held(:you, "ABC", at(3, 3), :north)

  expect_refused(lot_of([held(:you, "ABC", at(3, 1), :east)]), :go(:north), :no_room_to_turn)
}

test "a train that's pushed nose first into the bay pays its owner" {
  var lot = lot_of([held(:you, "ABC", at(4, 9), :south)])
  expect lot.play(:you, :go(:south)) is some(:returned(_))
  expect lot.loose.is_empty() and lot.find_held(:you) is none
  expect lot.earnings(:you) == 6 and lot.earnings(:computer) == 0
}

test "nobody pushes a train into the river, or backs one into the bay" {
  expect_refused(lot_of([held(:you, "AB", at(3, 10), :south)]), :go(:south), :edge_of_lot)
  expect_refused(lot_of([held(:you, "AB", at(4, 11), :north)]), :go(:south), :edge_of_lot)
}

fn rolled(loose: [Train]) -> Lot {
  var lot = lot_of(loose)
  _ = lot.roll()
  lot
}

test "unattended trains roll together, and a held one stays" {
  facing = each(Direction.all)
  yours = held(:you, "D", at(7, 7), facing)
  lot = rolled([stray("A", at(3, 3), facing), released(:computer, "B", at(3, 4), facing), yours])
  expect lot.loose
    == [stray("A", at(3, 4), facing), released(:computer, "B", at(3, 5), facing), yours]
}

test "a held train holds up everything that rests on it" {
  pile = [
    stray("A", at(4, 2), :south),
    stray("BC", at(3, 3), :east),
    held(:you, "D", at(3, 4), :east),
  ]

  expect rolled(pile).loose == pile
}

test "a train that rolls into the back of a held one takes it" {
  yours = held(:you, "BC", at(3, 4), :south)
  theirs = released(:computer, "A", at(3, 3), :south)
  lot = rolled([yours, theirs])
  expect lot.loose == [theirs.joined(yours)]
  expect lot.find_held(:you) is none

  expect rolled([yours, stray("A", at(3, 3), :south)]).loose.map(train => train.owner()) == [none]
}

test "a train that rolls backward joins nothing" {
  pair = [stray("A", at(3, 3), :north), held(:you, "B", at(3, 4), :north)]
  expect rolled(pair).loose == pair
}

test "a train rolls into the bay only nose first, and otherwise into the river" {
  lot = rolled([
    released(:you, "AB", at(4, 10), :south),
    released(:computer, "D", at(3, 11), :south),
  ])
  expect lot.returned.size == 1 and lot.lost.size == 1
  expect lot.earnings(:you) == 3 and lot.earnings(:computer) == 0
  expect rolled([released(:you, "A", at(4, 11), each(:north, :east, :west))]).lost.size == 1
}

test "a stray that rolls into the bay is returned, and pays nobody" {
  lot = rolled([stray("C", at(4, 11), :south)])
  expect lot.returned.size == 1 and lot.earnings(each(Player.all)) == 0
}
