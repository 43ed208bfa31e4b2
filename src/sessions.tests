import ./helpers { at, held, lot_of, stray }
import ./trains { Train }

fn session_with(loose: [Train]) -> Session { Session.new(Game.new(lot_of(loose)), :easy) }

test "a turn may be spread over several lines" {
  var session = session_with([stray("A", at(1, 0), :south)])
  expect session.respond("e").last()?.starts_with("You're on foot. 4 moves left") == true
  expect session.respond("gss").last()?.starts_with("You hold A, facing south") == true
  expect session.game.round == 1 and session.game.moves_left == 1

  lines = session.respond(each("s", "pass", "s pass"))
  expect lines[1].starts_with("The computer plays: ") and lines.has("The carts roll.")
  expect session.game.round == 2 and session.game.turn == :you
}

test "a line with one bad move changes nothing" {
  var session = session_with([stray("A", at(1, 0), :south)])
  before = session.game
  expect session.respond("e g g")[0]
    == "Move 3 (grab): you're already holding a train. Nothing has moved."
  expect session.respond("eeeeee")[0]
    == "Move 6 (east): that's more moves than you have left. Nothing has moved."
  _ = session.respond(each("e jump", "hint", "help", "look"))
  expect session.game == before
}

test "the game ends as soon as the last cart is returned" {
  var session = session_with([held(:you, "AB", at(4, 10), :south)])
  lines = session.respond("sss")
  expect lines[1] == "  A-B is returned, and you collect $3."
  expect lines.last() == "You win, $3 to $0!" and session.is_over()
}

test "closing time is announced, and ends the game" {
  var session = session_with([held(:you, "A", at(0, 0), :north)])
  for _ in 1..games.last_round { _ = session.respond("pass") }
  lines = session.respond("pass")
  expect lines[2..4] == ["The store closes, and everything rolls.", "  Splash! A is afloat."]
  expect lines.last() == "It's a tie, at $0 each." and session.is_over()
}

test "any line gets an answer" (typed: List<Text>) {
  var session = session_with([stray("A", at(1, 0), :south)])
  for line in typed {
    if not session.is_over() { expect not session.respond(line).is_empty() }
  }
}
