// Typing lines, hints, announcements and the end of a game. Closing time, unhooking, long trains
// and the choices of round 16 each have a file of their own.

import random
import ./helpers { at, first_round_of, held, moves_with_counts, released, stray }
import ./session_helpers { heading_in, row_in, session_of }
import ./trains { Train }

// What should be said of an event. The warning is worked out from the rule's own words.
fn expected_news(event: lots.Event) -> List<Text> {
  line = "  {view.describe(event)}"
  match event {
    :joined(behind, ahead) => [line] + expected_warning(behind.carts + ahead.carts, ahead)
    :unhooked(behind, ahead) =>
      [line] + expected_warning(behind.carts, behind) + expected_warning(ahead.carts, ahead)
    :returned(_) | :lost(_) => [line]
  }
}

// `part` is any part of the train that these carts make.
fn expected_warning(carts: [trains.Cart], part: Train) -> List<Text> {
  if carts.size < 6 or (part.facing == :south and part.rear.column == 4) { return [] }
  ["  {carts.map(cart => "{cart.letter}").join("-")} is too long to turn into the bay."]
}

// Plays the moves until the game is over, and adds what should be announced.
fn replay(edit game: Game, moves: [Move], edit news: List<Text>) {
  for move in moves {
    if not game.is_over() and game.play(move) is some(event) { news += expected_news(event) }
  }
}

// Types a line, and checks the reply and the new position against the game's own rules, with the
// moves that the computer says it made. Returns whether the line was accepted.
fn type_and_check(edit session: Session, moves: [Move], passes: Bool) -> Bool {
  var game = copy session.game, news = List<Text>()
  before = session.game
  reply = session.respond(
    moves.map(move => view.move_name(move)).join(" ") + if passes { " pass" } else { "" }
  )
  replay(edit game, moves, edit news) catch _ {
    expect session.game == before and reply.size == 2 and reply[0].ends_with("Nothing has moved.")
    return false
  }

  if (passes or game.moves_left == 0) and not game.is_over() {
    _ = game.end_turn()
    said = reply[news.size + 1]
    :play(theirs, _) = commands.parse(said.trim_prefix("The computer plays: ")) else panic("{said}")
    news.push(said)
    replay(edit game, theirs, edit news)
    if not game.is_over() {
      news.push(
        if game.round == 16 { "The store closes, and everything rolls." } else { "The carts roll." }
      )
      news += game.end_turn().flat_map(event => expected_news(event))
    }
  }

  expect session.game == game
  expect reply[1..reply.size - 1] == news + view.picture(game)
  true
}

// The line above the picture, in a reply that finishes the game.
fn last_heading(reply: [Text]) -> Text {
  expect reply.last()?.ends_with("help):") == false
  heading_in(reply)
}

test "a turn may be spread over several lines" {
  var session = session_of(first_round_of([stray("A", at(1, 0), :south)]))
  expect session.respond("e").last()?.starts_with("You're on foot. 4 moves left") == true
  expect session.respond("gss").last()?.starts_with("You hold A, facing south") == true
  expect session.game.round == 1 and session.game.moves_left == 1

  lines = session.respond(each("s", "pass", "s pass"))
  expect lines[1].starts_with("The computer plays: ") and lines.has("The carts roll.")
  expect session.game.round == 2 and session.game.turn == :you
}

test "a word that's made of move letters is read as moves" {
  reply = session_of(games.deal(3)).respond("new")
  expect row_in(reply, 3).contains("@P<")
  expect reply.last()?.starts_with("You're on foot. 2 moves left") == true
}

test "a line with one bad move changes nothing" {
  var session = session_of(first_round_of([stray("A", at(1, 0), :south)]))
  before = session.game
  expect session.respond("e g g")[0]
    == "Move 3 (grab): you're already holding a train. Nothing has moved."
  expect session.respond("eeeeee")[0]
    == "Move 6 (east): that's more moves than you have left. Nothing has moved."
  _ = session.respond(each("e jump", "hint", "help", "look"))
  expect session.game == before
}

test "a line that's refused says why, and leaves you all of your moves" {
  (line, answer) = each(
    ("www", "Move 3 (west): that's the edge of the lot. Nothing has moved."),
    ("eg", "Move 2 (grab): there's no rear cart on your square. Nothing has moved."),
    (
      "gww",
      "Move 3 (west): a cart is in the way, and you can only join one that faces the same way, from behind. Nothing has moved.",
    ),
    (
      "ngws",
      "Move 4 (south): there's no room to turn, since a train sweeps a square as wide as it is long. Nothing has moved.",
    ),
    ("p e", "`pass` ends your turn, so it has to come last."),
  )

  var session = session_of(games.deal(3))
  expect session.respond(line)
    == [answer, "You're on foot. 5 moves left (n e s w g r uN p, or help):"]
}

test "you're told why you can't grab a train that the computer has released" {
  var session = session_of(first_round_of([released(:computer, "AB", at(0, 0), :east)]))
  expect session.respond("g")[0]
    == "Move 1 (grab): the rear cart isn't yours, so you can only take that train from behind. Nothing has moved."
}

test "any line gets an answer" (typed: List<Text>) {
  var session = session_of(first_round_of([stray("A", at(1, 0), :south)]))
  for line in typed {
    if not session.is_over() { expect not session.respond(line).is_empty() }
  }
}

test "the hint is the hard level's choice, even on easy" {
  var differences = 0
  for seed in 0..10 {
    var session = session_of(games.deal(seed))
    hard = computer.choose_moves(session.game, :hard)
    if hard != computer.choose_moves(session.game, :easy) { differences += 1 }
    expect commands.parse(session.respond("hint")[0].trim_prefix("Try: "))
      == :play(hard, hard.size < 5)
  }

  expect differences > 0
}

test "the hint in round 15 looks ahead to the last round" {
  var session = session_of(games.deal(26), "ngp " + "p ".repeat(13), :hard)
  expect session.game.round == 15
  expect session.respond("hint")[0] == "Try: east east east south pass"
}

test "a capture is announced for whoever makes it" {
  var session = session_of(first_round_of([
    held(:you, "A", at(0, 2), :east),
    held(:computer, "BC", at(1, 2), :east),
  ]))
  expect session.respond("e")[1] == "  A nests into B-C. You capture the computer's train!"

  session = session_of(first_round_of([
    held(:computer, "A", at(4, 2), :south),
    held(:you, "BC", at(4, 3), :south),
  ]))
  expect session.respond("p")[2] == "  A nests into B-C. The computer captures your train!"

  session =
    session_of(first_round_of([stray("A", at(0, 8), :south), held(:you, "BC", at(0, 9), :south)]))
  lines = session.respond("p")
  expect lines[2..4] == [
    "The carts roll.",
    "  A nests into B-C. A stray is now the rear cart, so you lose the train!",
  ]
  expect lines.last()?.starts_with("You're on foot.") == true
}

test "in whole games, a line is played in full or not at all, and all that happens is announced" {
  set_time_limit(120s)
  seed = each(0..10)

  // One refusal takes back the whole line, so the counts are those that a short train allows.
  random_moves = moves_with_counts(1, 2)
  var session = session_of(games.deal(seed)), rng = random.new(seed), refused = 0
  while not session.is_over() {
    // A few good moves, and then up to two that may be refused.
    var moves = computer.choose_moves(session.game, :easy)
    moves.truncate(1 + rng.below(5))
    for _ in 0..rng.below(3) { moves.push(random_moves[rng.below(random_moves.size)]) }
    if not type_and_check(edit session, moves, moves.is_empty() or rng.chance(0.2)) { refused += 1 }
  }

  expect refused > 0
}

test "the game ends as soon as the last cart is returned" {
  var session = session_of(first_round_of([held(:you, "AB", at(4, 10), :south)]))
  lines = session.respond("sss")
  expect lines[1] == "  A-B is returned, and you collect $3."
  expect lines.last() == "You win, $3 to $0!" and session.is_over()
}

test "a game that a roll ends is last shown in the round before that roll" {
  expect last_heading(session_of(games.deal(1), "p ".repeat(10)).respond("p"))
    == "Round 11 of 16.  You $0, computer $15.  Carts: 0 loose, 5 returned, 11 lost."
  expect last_heading(session_of(games.deal(163), "p ".repeat(14)).respond("p"))
    .starts_with("Round 15 of 16.")
}

test "a game that closing time or your own push ends is last shown in that round" {
  expect last_heading(session_of(games.deal(88), "p ".repeat(15)).respond("p"))
    == "Round 16 of 16.  You $0, computer $18.  Carts: 0 loose, 7 returned, 9 lost."
  expect last_heading(
    session_of(games.deal(7), "sseeg eeeee swenn nwwwp wwnsw nness sssrs wwwwg srsgs ngeee")
      .respond("eesss")
  ) == "Round 11 of 16.  You $18, computer $3.  Carts: 0 loose, 9 returned, 7 lost."
}
