// Trains that are too long: which ones are, and how you're warned of them.

import ./games
import ./grid { Direction }
import ./helpers { at, can_be_returned, first_round_of, held, rear_squares, stray }
import ./session_helpers { news_in, prompt_in, session_of }
import ./view

test "in the bay's column, a train of five can turn, but a longer one can't" {
  letters = "ABCDEFGHIJKLMNOP"[..each(5..=16)]
  side = each(Direction.east, :west)
  rear = at(grid.bay_column, 0)
  expect stray(letters, rear, side).turning_room(:south).is_in_lot() == (letters.size == 5)
}

// This tries every train that fits in the lot.
test "the prompt calls a train too long just when no moves could return it" {
  set_time_limit(120s)
  size = each(1..=max(grid.width, grid.height))
  facing = each(Direction.all)
  for rear in rear_squares(size, facing) {
    train = held(:you, "ABCDEFGHIJKLMNOP"[..size], rear, facing)
    name = train.carts.map(cart => "{cart.letter}").join("-")
    value = if can_be_returned(train) {
      "worth ${train.worth()}"
    } else {
      "too long to turn into the bay"
    }

    expect view.prompt(first_round_of([train]))
      .starts_with("You hold {name}, facing {facing.name}, {value}. 5 moves left")
  }
}

test "the prompt promises nothing for a train that's too long" {
  (typed, line) = each(("ssgee sssep", "e"), ("ssgee sssep e", "look"))
  expect prompt_in(session_of(games.deal(257), typed).respond(line))
    == "You hold O-G-B-M-P-K, facing east, too long to turn into the bay. 4 moves left (n e s w g r uN p, or help):"
  expect prompt_in(session_of(games.deal(927), "nngee eesp").respond("s"))
    .starts_with("You hold J-K-E-L-N-O, facing south, too long to turn into the bay. 4 moves left")
}

test "the prompt gives the worth of a train of five, or of six that's built facing the bay" {
  expect prompt_in(session_of(games.deal(343), "ngwep wssee").respond("sssn"))
    .starts_with("You hold I-J-A-H-F, facing south, worth $15. 1 move left")
  expect prompt_in(session_of(games.deal(877), "neegn nep").respond("sss"))
    .starts_with("You hold K-O-F-H-N-J, facing south, worth $21. 2 moves left")
}

test "your own join is followed by a warning if it leaves the train too long" {
  expect news_in(session_of(games.deal(257), "ssgee sssep").respond("e")) == [
    "  O-G-B nests into M-P-K. You capture the computer's train!",
    "  O-G-B-M-P-K is too long to turn into the bay.",
  ]
  [join, warning] =
    news_in(session_of(games.deal(927), "nngee eesp").respond("s")) else panic("expected two lines")
  expect join.contains(" nests into ")
  expect warning == "  J-K-E-L-N-O is too long to turn into the bay."
}

test "a train of five gets no warning, nor does six facing the bay, nor a look" {
  reply = each(
    session_of(games.deal(343), "ngwep wssee").respond("sssn"),
    session_of(games.deal(877), "neegn nep").respond("sss"),
    session_of(games.deal(257), "ssgee sssep e").respond("look"),
  )

  expect not reply.any(line => line.contains(" is too long"))
}

test "a line that's taken back prints no warning" {
  expect session_of(games.deal(257), "ssgee sssep").respond("eg") == [
    "Move 2 (grab): you're already holding a train. Nothing has moved.",
    prompt_in(session_of(games.deal(257), "ssgee").respond("sssep")),
  ]
}

test "the slope's join is followed by a warning, though the train is now nobody's" {
  expect news_in(session_of(games.deal(343), "ngwep wssee sssn").respond("p")).last_items(3) == [
    "The carts roll.",
    "  G nests into I-J-A-H-F. A stray is now the rear cart, so you lose the train!",
    "  G-I-J-A-H-F is too long to turn into the bay.",
  ]
}

test "the computer's join is followed by a warning" {
  var session = session_of(first_round_of([
    held(:computer, "A", at(0, 2), :east),
    held(:you, "BCDEF", at(1, 2), :east),
  ]))
  expect session.respond("p")[2..4] == [
    "  A nests into B-C-D-E-F. The computer captures your train!",
    "  A-B-C-D-E-F is too long to turn into the bay.",
  ]
}

test "each of your joins has its own warning, even if the train was too long already" {
  var session = session_of(first_round_of([
    held(:you, "ABCDEF", at(0, 2), :east),
    stray("G", at(6, 2), :east),
    stray("H", at(7, 2), :east),
  ]))

  expect news_in(session.respond("ee")) == [
    "  A-B-C-D-E-F nests into G. The train is yours.",
    "  A-B-C-D-E-F-G is too long to turn into the bay.",
    "  A-B-C-D-E-F-G nests into H. The train is yours.",
    "  A-B-C-D-E-F-G-H is too long to turn into the bay.",
  ]
}

test "in a roll with several joins, each warning names the train as that join left it" {
  var session = session_of(first_round_of([
    stray("A", at(0, 4), :south),
    stray("B", at(0, 5), :south),
    stray("C", at(0, 6), :south),
    held(:you, "DEFG", at(0, 7), :south),
  ]))

  expect news_in(session.respond("p")).last_items(6) == [
    "The carts roll.",
    "  C nests into D-E-F-G. A stray is now the rear cart, so you lose the train!",
    "  B nests into C-D-E-F-G. The train is nobody's.",
    "  B-C-D-E-F-G is too long to turn into the bay.",
    "  A nests into B-C-D-E-F-G. The train is nobody's.",
    "  A-B-C-D-E-F-G is too long to turn into the bay.",
  ]
}

test "the opening rules and the help say how a long train can be returned" {
  var session = session_of(first_round_of([stray("A", at(1, 0), :south)]))
  words = each(session.opening(), session.respond("help"))[0].words().list().join(" ")
  expect words.contains(
    "A train of six or more can only be returned if it's built in the bay's column, facing south."
  )
  expect words.contains("unhook N Take the front N carts off the train in your hand")
  expect words.contains("too long, and the way to save it is to unhook some of its carts.")
}
