import ./helpers { at, first_round_of, held, released, stray }

test "the picture shows each cart in its square, with its train's owner" {
  game = first_round_of([
    held(:you, "ABC", at(1, 1), :east),
    released(:computer, "DE", at(6, 3), :south),
    stray("FG", at(8, 0), :west),
    stray("H", at(0, 11), :north),
  ])

  expect picture(game).join("\n") == """
    Round 1 of 16.  You $0, computer $0.  Carts: 8 loose, 0 returned, 0 lost.
    +------------------------------------------------------+
    |   .     .     .     .     .     .     .     G=   &F< | @ you    & computer
    |   .   @(A>)  (B=)  (C=)   .     .     .     .     .  |
    |   .     .     .     .     .     .     .     .     .  |  A>   a stray cart
    |   .     .     .     .     .     .    [Dv]   .     .  | (A>)  yours
    |   .     .     .     .     .     .    [E|]   .     .  | [A>]  the computer's
    |   .     .     .     .     .     .     .     .     .  |
    |   .     .     .     .     .     .     .     .     .  | An arrow marks the
    |   .     .     .     .     .     .     .     .     .  | rear cart. = and |
    |   .     .     .     .     .     .     .     .     .  | are nested ahead.
    |   .     .     .     .     .     .     .     .     .  |
    |   .     .     .     .     .     .     .     .     .  |
    |   H^    .     .     .     .     .     .     .     .  |
    ~~~~~~~~~~~~~~~~~~~~~~~~~~\\BAY/~~~~~~~~~~~~~~~~~~~~~~~~~
    """

  expect prompt(game).starts_with("You hold A-B-C, facing east, worth $6. 5 moves left")
}

test "both attendants fit on one square" {
  attendants = lots.Attendants { you: at(0, 0), computer: at(0, 0) }
  expect square(Lot.new([held(:you, "A", at(0, 0), :east)], attendants), at(0, 0)) == "@&(A>)"
  expect square(Lot.new([], attendants), at(0, 0)) == "  @&  "
}

test "an event says who gains and who loses" {
  yours = held(:you, "AB", at(2, 2), :south)
  theirs = held(:computer, "C", at(2, 1), :south)
  expect describe(:joined(theirs, yours)) == "C nests into A-B. The computer captures your train!"
  expect describe(:returned(yours)) == "A-B is returned, and you collect $3."
  expect describe(:returned(stray("D", at(2, 11), :south)))
    == "D is returned, and nobody collects its $1."
  expect describe(:lost(theirs)) == "Splash! C is afloat."
}

test "the line above the lot gives each score and each count its own place" {
  var game = first_round_of([
    released(:you, "AB", at(4, 10), :south),
    released(:computer, "C", at(4, 9), :south),
    stray("DEFG", at(5, 11), :east),
    stray("HIJKL", at(0, 0), :east),
  ])

  for _ in 0..2 { _ = game.end_turn() }
  expect picture(game)[0]
    == "Round 2 of 16.  You $3, computer $0.  Carts: 6 loose, 2 returned, 4 lost."
  for _ in 0..4 { _ = game.end_turn() }
  expect picture(game)[0]
    == "Round 4 of 16.  You $3, computer $1.  Carts: 5 loose, 3 returned, 4 lost."
}

fn owned(owner: Player?, letters: Str, row: Int) -> Train {
  player = owner else return stray(letters, at(4, row), :south)
  released(player, letters, at(4, row), :south)
}

fn join_news(behind: Player?, ahead: Player?) -> Text {
  describe(:joined(owned(behind, "A", 0), owned(ahead, "B", 1)))
}

test join_news {
  :you, :you           => "A nests into B. The train is yours."
  :you, :computer      => "A nests into B. You capture the computer's train!"
  :you, none           => "A nests into B. The train is yours."
  :computer, :you      => "A nests into B. The computer captures your train!"
  :computer, :computer => "A nests into B. The train is the computer's."
  :computer, none      => "A nests into B. The train is the computer's."
  none, :you           => "A nests into B. A stray is now the rear cart, so you lose the train!"
  none, :computer      => "A nests into B. A stray is now the rear cart, so the computer loses it!"
  none, none           => "A nests into B. The train is nobody's."
}

expect describe(:returned(owned(:computer, "ABC", 9)))
  == "A-B-C is returned, and the computer collects $6."

fn verdict_after(yours: Str, theirs: Str) -> Text {
  var game = first_round_of([owned(:you, yours, 0), owned(:computer, theirs, 5)])
  while not game.is_over() { _ = game.end_turn() }
  verdict(game)
}

test verdict_after {
  "AB", "C"  => "You win, $3 to $1!"
  "A", "BC"  => "The computer wins, $3 to $1."
  "AB", "CD" => "It's a tie, at $3 each."
}
