// Closing time: what it pays, when it comes and how it's announced.

import ./games
import ./grid { Direction }
import ./helpers { at, first_round_of, held, last_round_of, lot_of, rear_squares, released, stray }
import ./session_helpers { closing_news, row_in, session_of }
import ./trains { Player }

test "closing time pays either attendant for any train in hand that isn't too long" {
  (player, size, facing) = (each(Player.all), each(1..=grid.height), each(Direction.all))
  for rear in rear_squares(size, facing) {
    train = held(player, "ABCDEFGHIJKL"[..size], rear, facing)
    var lot = lot_of([train])
    if size <= 5 or (facing == :south and rear.column == 4) {
      expect lot.close() == [:returned(train.released())]
      expect lot.earnings(player) == size * (size + 1) / 2
    } else {
      expect lot.close() == [:lost(train.released())] and lot.earnings(player) == 0
    }

    expect lot.earnings(player.rival()) == 0 and lot.spot_of(player) == rear
  }
}

test "a held train is wheeled in past what's in its way, and a released one just rolls" {
  player = each(Player.all)
  in_hand = held(player, "AB", at(4, 3), :south)
  in_the_way = released(player, "CD", at(3, 5), :east)
  aimed = released(player, "E", at(4, 6), :south)
  var lot = lot_of([in_the_way, aimed, in_hand])
  expect lot.close() == [:returned(in_hand.released()), :lost(in_the_way), :returned(aimed)]
  expect lot.earnings(player) == 4 and lot.earnings(player.rival()) == 0
}

test "held trains are wheeled in at closing time, and no sooner" {
  var game =
    first_round_of([held(:you, "AB", at(4, 0), :south), held(:computer, "CDE", at(5, 0), :south)])
  for _ in 0..2 * games.last_round {
    expect not game.is_over() and game.leader() is none
    _ = game.end_turn()
  }

  expect game.is_over() and game.leader() == :computer
  expect game.lot.earnings(:you) == 3 and game.lot.earnings(:computer) == 6
  expect game.lot.lost.is_empty()
}

test "closing time is announced, and ends the game" {
  var session = session_of(first_round_of([held(:you, "A", at(0, 0), :north)]))
  for _ in 1..games.last_round { _ = session.respond("pass") }
  lines = session.respond("pass")
  expect lines[2..4]
    == ["The store closes, and everything rolls.", "  A is returned, and you collect $1."]
  expect lines.last() == "You win, $1 to $0!" and session.is_over()
}

test "you wheel in the train that you hold at closing time, even if you had let go of it before" {
  (round_15, round_16) = each(("p", "p"), ("rp", "sgp"))
  reply = session_of(games.deal(3), "ngwp " + "p ".repeat(13) + round_15).respond(round_16)
  expect closing_news(reply) == ["  P-J is returned, and you collect $3."]
  expect reply.has("Round 16 of 16.  You $3, computer $22.  Carts: 0 loose, 12 returned, 4 lost.")
  expect reply.last() == "The computer wins, $22 to $3."
}

test "you stay on your square as your train is wheeled in" {
  expect row_in(session_of(games.deal(3), "ngwp " + "p ".repeat(14)).respond("p"), 3)
    .starts_with("|   .     .     @     .")
}

test "a train that you release in the last round rolls into the river" {
  reply = session_of(games.deal(3), "ngwp " + "p ".repeat(14)).respond("rp")
  expect closing_news(reply) == ["  Splash! P-J is afloat."]
  expect reply.last() == "The computer wins, $22 to $0."
}

test "your train is announced first, then the computer's, and then what rolls" {
  var session = session_of(last_round_of([
    stray("F", at(8, 11), :east),
    held(:computer, "CDE", at(7, 1), :west),
    held(:you, "AB", at(0, 5), :north),
  ]))

  reply = session.respond("p")
  expect closing_news(reply) == [
    "  A-B is returned, and you collect $3.",
    "  C-D-E is returned, and the computer collects $6.",
    "  Splash! F is afloat.",
  ]
  expect reply.last() == "The computer wins, $6 to $3."
}

test "a stray right behind your train doesn't join it at closing time" {
  var session =
    session_of(last_round_of([stray("C", at(4, 3), :south), held(:you, "AB", at(4, 4), :south)]))
  reply = session.respond("p")
  expect closing_news(reply)
    == ["  A-B is returned, and you collect $3.", "  C is returned, and nobody collects its $1."]
  expect reply.last() == "You win, $3 to $0!"
}

test "a train that's too long isn't wheeled in, unless you first unhook it" {
  (line, news, verdict) = each(
    ("p", "  Splash! A-B-C-D-E-F is afloat.", "It's a tie, at $0 each."),
    ("u1p", "  A-B-C-D-E is returned, and you collect $15.", "You win, $15 to $0!"),
  )

  var session = session_of(last_round_of([held(:you, "ABCDEF", at(0, 8), :east)]))
  reply = session.respond(line)
  expect closing_news(reply)[0] == news and reply.last() == verdict
}

test "a train that's too long is lost, though you've held it since round 3" {
  reply = session_of(games.deal(190), "egwp wsseep ep " + "p ".repeat(12)).respond("p")
  expect closing_news(reply).has("  Splash! J-C-N-F-D-I is afloat.")
  expect reply.any(line => line.starts_with("Round 16 of 16.  You $0,"))
}

test "the opening rules and the help say what closing time does with a held train" {
  var session = session_of(first_round_of([stray("A", at(1, 0), :south)]))
  words = each(session.opening(), session.respond("help"))[0].words().list().join(" ")
  expect words.contains(
    "After round 16 the store closes. A train that you or the computer still holds is wheeled in"
  )
  expect words.contains("pays its usual worth, unless it's too long. Everything else rolls")
}
