import ./helpers { at, held, lot_of, released, stray }

test "the picture shows each cart in its square, with its train's owner" {
  game = Game.new(lot_of([
    held(:you, "ABC", at(1, 1), :east),
    released(:computer, "DE", at(6, 3), :south),
    stray("FG", at(8, 0), :west),
    stray("H", at(0, 11), :north),
  ]))

  expect picture(game).join("\n") == """
    Round 1 of 16.  You $0, computer $0.  Carts: 8 loose, 0 returned, 0 lost.
    +------------------------------------------------------+
    |   .     .     .     .     .     .     .     G=   &F< | @ you    & computer
    |   .   @(A>)  (B=)  (C=)   .     .     .     .     .  |
    |   .     .     .     .     .     .     .     .     .  |  A>   a stray cart
    |   .     .     .     .     .     .    [Dv]   .     .  | (A>)  yours
    |   .     .     .     .     .     .    [E|]   .     .  | [A>]  the computer's
    |   .     .     .     .     .     .     .     .     .  |
    |   .     .     .     .     .     .     .     .     .  | An arrow marks the
    |   .     .     .     .     .     .     .     .     .  | rear cart. = and |
    |   .     .     .     .     .     .     .     .     .  | are nested ahead.
    |   .     .     .     .     .     .     .     .     .  |
    |   .     .     .     .     .     .     .     .     .  |
    |   H^    .     .     .     .     .     .     .     .  |
    ~~~~~~~~~~~~~~~~~~~~~~~~~~\\BAY/~~~~~~~~~~~~~~~~~~~~~~~~~
    """

  expect prompt(game).starts_with("You hold A-B-C, facing east, worth $6. 5 moves left")
}

test "both attendants fit on one square" {
  attendants = lots.Attendants { you: at(0, 0), computer: at(0, 0) }
  expect square(Lot.new([held(:you, "A", at(0, 0), :east)], attendants), at(0, 0)) == "@&(A>)"
  expect square(Lot.new([], attendants), at(0, 0)) == "  @&  "
}

test "an event says who gains and who loses" {
  yours = held(:you, "AB", at(2, 2), :south)
  theirs = held(:computer, "C", at(2, 1), :south)
  expect describe(:joined(theirs, yours)) == "C nests into A-B. The computer captures your train!"
  expect describe(:returned(yours)) == "A-B is returned, and you collect $3."
  expect describe(:returned(stray("D", at(2, 11), :south)))
    == "D is returned, and nobody collects its $1."
  expect describe(:lost(theirs)) == "Splash! C is afloat."
}
