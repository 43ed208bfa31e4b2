import ./helpers { at, held, lot_of }

test "the moves come in the order that breaks ties, with one unhooking for each coupling" {
  lot = lot_of([held(:you, "ABC", at(0, 0), :south)])
  on_foot: List<Move> = [:release, :grab, :go(:south), :go(:east), :go(:west), :go(:north)]
  expect moves_to_try(lot, :computer) == on_foot
  expect moves_to_try(lot, :you) == on_foot + [:unhook(1), :unhook(2)]
}

test "the longest train can be unhooked anywhere" {
  lot = lot_of([held(:you, "ABCDEFGHIJKL", at(0, 0), :south)])
  expect moves_to_try(lot, :you).has(:unhook(each(1..=11)))
}
