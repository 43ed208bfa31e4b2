// Unhooking: what it does to a train, and what you're told. commands.tests has the ways to type it.

import ./commands
import ./games { Game }
import ./grid { Direction }
import ./helpers { at, expect_refused, first_round_of, held, lot_of, released }
import ./lots { Move, Refusal }
import ./session_helpers { news_in, row_in, session_of }
import ./trains { Player }
import ./view

// Each word is a turn, yours and the computer's alternately, so the position doesn't depend on how
// the computer chooses. The last turn isn't ended.
fn game_after(seed: Int, turns: Str) -> Game {
  var game = games.deal(seed)
  for index, turn in turns.words().list() {
    if index > 0 { _ = game.end_turn() }
    :play(moves, _) = commands.parse(turn) else panic("{turn}")
    for move in moves { _ = game.play(move) }
  }

  game
}

// You hold O-G-B-M-P-K, of which M-P-K was the computer's.
fn six_in_hand() -> Game { game_after(257, "ssgee ssgww sssep nsee e") }

test "unhooking leaves you holding the rear part, with the front part right ahead of it" {
  (facing, kept) = (each(Direction.all), each(1..=3))
  var lot = lot_of([held(:you, "ABCD", at(4, 4), facing)])
  behind = held(:you, "ABCD"[..kept], at(4, 4), facing)
  ahead = released(:you, "ABCD"[kept..], at(4, 4).toward(facing, kept), facing)
  expect lot.play(:you, :unhook(4 - kept)) == some(:unhooked(behind, ahead))
  expect lot == lot_of([behind, ahead])
}

test "unhooking needs a train in hand, and a cart for each part" {
  expect_refused(
    lot_of([released(:you, "AB", at(0, 0), :east)]),
    :unhook(each(0..3)),
    :empty_handed,
  )
  count = each(Int.min_value(), -1, 0, 3, 4, Int.max_value())
  expect_refused(lot_of([held(:you, "ABC", at(0, 0), :east)]), :unhook(count), :empty_part)
}

test "the front part is yours, even if the rival had it and still stands on it" {
  var lot = lot_of([held(:you, "A", at(3, 3), :east), held(:computer, "BC", at(4, 3), :east)])
  _ = lot.play(:you, :go(:east))
  _ = lot.play(:you, :unhook(2))
  expect lot.loose[1] == released(:you, "BC", at(4, 3), :east)
  expect lot.play(:computer, :grab) fails Refusal.not_yours
}

test "the parts don't rejoin by standing nose to back, but the slope can join them" {
  var lot = lot_of([held(:you, "AB", at(3, 3), :south)])
  _ = lot.play(:you, :unhook(1))
  _ = lot.play(:you, :release)
  _ = lot.roll()
  expect lot.loose == [released(:you, "A", at(3, 4), :south), released(:you, "B", at(3, 5), :south)]

  for move in [Move.go(:south), :go(:south), :grab] { _ = lot.play(:you, move) }
  _ = lot.roll()
  expect lot.loose.size == 1 and lot.loose[0].size() == 2
}

test "you unhook a cart, and push it on again" {
  var session = session_of(games.deal(3))
  reply = session.respond(each("ngwu1", "n grab w unhook 1", "ngw u 1"))
  expect news_in(reply)
    == ["  P nests into J. The train is yours.", "  J is unhooked from P. Both trains are yours."]
  expect row_in(reply, 3).contains("(J<) @(P<)")
  expect reply.last()
    == "You hold P, facing west, worth $1. 1 move left (n e s w g r uN p, or help):"
  expect session.respond("w")[1] == "  P nests into J. The train is yours."
}

test "a line that can't unhook says why, and changes nothing" {
  (line, answer) = each(
    ("u1", "Move 1 (unhook 1): you aren't holding a train. Nothing has moved."),
    ("ngwu2", "Move 4 (unhook 2): each part needs at least one cart. Nothing has moved."),
    ("ngwu0", "Move 4 (unhook 0): each part needs at least one cart. Nothing has moved."),
    ("ngwu12", "Move 4 (unhook 12): each part needs at least one cart. Nothing has moved."),
    ("ngwu1g", "Move 5 (grab): you're already holding a train. Nothing has moved."),
    ("ngw unhook", "Say how many carts to unhook, such as u2."),
    ("up", commands.BadLine.unknown_word.message),
  )

  var session = session_of(games.deal(3))
  expect session.respond(line)
    == [answer, "You're on foot. 5 moves left (n e s w g r uN p, or help):"]
  expect session.game == games.deal(3)
}

test "you unhook the carts that you captured, and they stay yours" {
  var session = session_of(six_in_hand())
  reply = session.respond("u3")
  expect news_in(reply) == ["  M-P-K is unhooked from O-G-B. Both trains are yours."]
  expect row_in(reply, 7).contains("@(O>)  (G=)  (B=) &(M>)  (P=)  (K=)")
  expect reply.last()?.starts_with("You hold O-G-B, facing east, worth $6. 3 moves left") == true

  var lot = copy session.game.lot
  expect lot.play(:computer, :grab) fails Refusal.not_yours
  expect news_in(session.respond("e")) == [
    "  O-G-B nests into M-P-K. The train is yours.",
    "  O-G-B-M-P-K is too long to turn into the bay.",
  ]
}

test "a cart that was never grabbed is yours once you unhook it" {
  var session = session_of(six_in_hand())
  reply = session.respond("u1")
  expect news_in(reply) == ["  K is unhooked from O-G-B-M-P. Both trains are yours."]
  expect row_in(reply, 7).contains("(K>)")
  expect reply.last()?.starts_with("You hold O-G-B-M-P, facing east, worth $15. 3 moves left")
    == true
}

test "you win back your five from the stray that rolled onto them" {
  var session = session_of(game_after(343, "ngwep wgsee wssee ngnee sssn ssee p"))
  reply = session.respond("ngu5")
  expect news_in(reply) == ["  I-J-A-H-F is unhooked from G. Both trains are yours."]
  expect reply.last()?.starts_with("You hold G, facing south, worth $1. 2 moves left") == true
}

test "each part is paid by its own length" {
  game = Game.new(lots.Lot.new([held(:you, "ABC", at(4, 9), :south)], lots.Attendants {
    you: at(4, 9),
    computer: at(0, 0),
  }))

  var session = session_of(game)
  expect news_in(session.respond("u1p")).last_items(2)
    == ["The carts roll.", "  C is returned, and you collect $1."]
  expect session.game.lot.loose == [held(:you, "AB", at(4, 9), :south)]

  reply = session.respond("ss")
  expect news_in(reply) == ["  A-B is returned, and you collect $3."]
  expect reply.last() == "You win, $4 to $0!"
}

test "a part that's still too long gets the warning" {
  (line, news, long_part) = each(
    ("u1", "G is unhooked from A-B-C-D-E-F", "A-B-C-D-E-F"),
    ("u6", "B-C-D-E-F-G is unhooked from A", "B-C-D-E-F-G"),
  )

  var session = session_of(first_round_of([held(:you, "ABCDEFG", at(0, 3), :east)]))
  expect news_in(session.respond(line))
    == ["  {news}. Both trains are yours.", "  {long_part} is too long to turn into the bay."]
}

test "unhooking is announced, and then each part that's too long, the rear one first" {
  (player, whose) = each((Player.you, "yours"), (Player.computer, "the computer's"))
  var lot = lot_of([held(player, "ABCDEFGHIJKL", at(0, 0), :south)])
  expect lot.play(player, :unhook(6)).map(event => view.announce(event)) == some([
    "  G-H-I-J-K-L is unhooked from A-B-C-D-E-F. Both trains are {whose}.",
    "  A-B-C-D-E-F is too long to turn into the bay.",
    "  G-H-I-J-K-L is too long to turn into the bay.",
  ])
}
