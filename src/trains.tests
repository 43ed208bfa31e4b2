import ./helpers { at, held, released, stray }

test "a longer train is worth more than its carts would be apart" {
  worths = ["A", "AB", "ABC", "ABCD"].map(letters => stray(letters, at(0, 0), :east).worth())
  expect worths == [1, 3, 6, 10]
}

test "a longer train needs more room to turn" {
  lone = stray("A", at(4, 4), :east)
  expect lone.turning_room(:south) == lone.area()

  long = stray("ABC", at(4, 4), :east)
  expect long.turning_room(:south) == Area { left: 4, top: 4, right: 6, bottom: 6 }
  expect long.turning_room(:north) == Area { left: 4, top: 2, right: 6, bottom: 4 }
}

test "a train joins only one that's right ahead and faces the same way" {
  facing = each(Direction.all)
  behind = stray("AB", at(2, 4), :east)
  expect behind.can_join(stray("C", at(4, 4), facing)) == (facing == :east)
  expect not behind.can_join(stray("C", each(at(5, 4), at(1, 4), at(3, 5)), facing))
}

test "a joined train keeps its order, and belongs to the rear cart's owner" {
  ahead = held(:computer, "CD", at(4, 4), :east)
  train = released(:you, "AB", at(2, 4), :east).joined(ahead)
  expect train.carts.map(cart => cart.letter) == ['A', 'B', 'C', 'D']
  expect train.nose() == ahead.nose()
  expect train.owner() == :you and not train.is_held
  expect stray("A", at(3, 4), :east).joined(ahead).owner() is none
}
