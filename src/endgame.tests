// The choices of round 16: the computer's, the hint's, and then both against a plain search.

import random
import ./computer { Level }
import ./computer_helpers { expect_no_stall, play_solo, play_turn }
import ./drawn_lots { contested_lot, crowded_lot }
import ./helpers { at, every_move, held, last_round_of, lot_of, released, stray }
import ./session_helpers { closing_news, session_of }
import ./sessions { Session }

// The computer can take your train from behind, once it has unhooked enough of its own to turn.
const open_to_capture: List<Train> = [
  held(:you, "ABCD", at(6, 3), :north),
  held(:computer, "EFG", at(6, 4), :east),
]

// The last round, at the start of the player's turn.
fn last_turn(lot: Lot, player: Player) -> Game {
  var game = games.in_last_round(lot)
  if player == :computer { _ = game.end_turn() }
  game
}

// Plays the last round as the hint says, and returns your lead at the end of the game.
fn lead_by_hint(edit session: Session) -> Int {
  hint = session.respond("hint")[0]
  _ = session.respond(hint.trim_prefix("Try: "))
  expect session.is_over()
  session.game.lot.earnings(:you) - session.game.lot.earnings(:computer)
}

// How far ahead the player ends up if nobody makes another move in the last round.
fn lead_if_both_pass(game: Game, player: Player) -> Int {
  var ended = copy game
  while not ended.is_over() { _ = ended.end_turn() }
  ended.lot.earnings(player) - ended.lot.earnings(player.rival())
}

// Whether whoever has the turn in the last round can be sure to end the game with at least this
// lead. It tries every move on the game itself, and takes none of the computer's shortcuts.
// It mustn't be merged with the search that it checks.
fn can_be_sure_of(game: Game, lead: Int) -> Bool {
  var passed = copy game
  _ = passed.end_turn()
  is_enough = match game.turn {
    :you => not can_be_sure_of(passed, 1 - lead)
    :computer => lead_if_both_pass(passed, :computer) >= lead
  }

  if is_enough or game.moves_left == 0 { return is_enough }
  var next = copy game
  for move in every_move {
    _ = next.play(move) catch _ { continue }
    if can_be_sure_of(next, lead) { return true }
    next = game
  }

  false
}

fn expect_best_turn(start: Game, level: Level) {
  var game = copy start
  play_turn(edit game, level)
  expect not can_be_sure_of(start, lead_if_both_pass(game, :computer) + 1)
}

// Checks that the hint makes sure of the lead that it gets against the computer, whatever reply is
// made, and that no other turn makes sure of more.
fn expect_safest_hint(start: Game) {
  var game = copy start
  play_turn(edit game, :hard)
  before_reply = game
  play_turn(edit game, :hard)
  lead = lead_if_both_pass(game, :you)
  expect not can_be_sure_of(before_reply, 1 - lead)
  expect not can_be_sure_of(start, lead + 1)
}

// Spends so many of the turn's moves at random.
fn dawdle(edit game: Game, moves: Int, seed: Int) {
  var rng = random.new(seed)
  while game.moves_left > games.moves_per_turn - moves {
    _ = game.play(every_move[rng.below(every_move.size)]) catch _ { continue }
  }
}

test "in the last round, the computer and the hint join their own trains, even if then hemmed in" {
  player = each(Player.all)
  lot = lot_of([
    held(player, "AB", at(0, 11), :east),
    released(player, "CD", at(2, 11), :east),
    stray("E", at(1, 2), :north),
  ])

  solo = play_solo(last_turn(lot, player), player, each(Level.all))
  expect_no_stall(solo)
  expect solo.earnings == 10
}

test "in the last round, the computer and the hint unhook one that's too long, and wheel in five" {
  player = each(Player.all)
  loose: List<Train> = each(
    [held(player, "ABCDEFGH", at(0, 11), :east)],
    [held(player, "ABC", at(0, 11), :east), released(player, "DEF", at(3, 11), :east)],
  )

  solo = play_solo(last_turn(lot_of(loose), player), player, each(Level.all))
  expect_no_stall(solo)
  expect solo.earnings == 15
}

test "the computer captures your train in the last round, and wheels it in" {
  game = last_round_of([held(:you, "AB", at(1, 3), :east), held(:computer, "C", at(0, 3), :east)])
  var session = session_of(game, level: each(Level.all))
  reply = session.respond("p")
  expect closing_news(reply) == ["  C-A-B is returned, and the computer collects $6."]
  expect reply.last() == "The computer wins, $6 to $0."
}

test "in the last round, the computer unhooks a train that isn't too long, to capture yours" {
  var session = session_of(last_round_of(open_to_capture), level: each(Level.all))
  expect session.respond("p").last() == "The computer wins, $15 to $0."
}

test "in the last round, the computer unhooks twice, to capture your train and wheel it in" {
  game =
    last_round_of([held(:you, "ABCDE", at(5, 4), :south), held(:computer, "FGHI", at(5, 3), :west)])
  var session = session_of(game, level: each(Level.all))
  expect session.respond("p").last() == "The computer wins, $15 to $0."
}

test "in the last round, the hint is to grab a train that can only be wheeled in" {
  attendants = lots.Attendants { you: at(0, 7), computer: at(8, 11) }
  lot = lots.Lot.new([stray("AB", at(0, 3), :north)], attendants)
  var session = session_of(games.in_last_round(lot), level: each(Level.all))
  expect session.respond("hint")[0] == "Try: north north north north grab"
  expect session.respond("north north north north grab").last() == "You win, $3 to $0!"
}

test "the last hint on lot 2490 wins by $13" {
  typed = "essgep swep wsep swep p p p wsep p swep sewp eswp sewp eswp sep"
  var session = session_of(games.deal(2490), typed, :hard)
  expect lead_by_hint(edit session) == 13
}

test "the last hint unhooks a train that isn't too long, to capture the computer's" {
  game =
    last_round_of([held(:you, "ABC", at(3, 4), :south), held(:computer, "DEF", at(2, 6), :west)])
  var session = session_of(game, level: each(Level.all))
  expect lead_by_hint(edit session) == 10
}

test "a hint in the middle of the last turn makes do with the moves that are left" {
  (line, lead) = each(("ss", 10), ("ssu2w", 10), ("rg", 0))
  game =
    last_round_of([held(:you, "ABC", at(3, 4), :south), held(:computer, "DEF", at(2, 6), :west)])
  var session = session_of(game, line)
  expect lead_by_hint(edit session) == lead
}

test "the last hint doesn't leave your train where it can be taken from behind" {
  var session = session_of(last_round_of(open_to_capture), level: each(Level.all))
  expect lead_by_hint(edit session) == 4
}

test "the last hint makes sure of a tie, when you each hold eight carts" {
  game = last_round_of([
    held(:you, "ABCDEFGH", at(0, 3), :east),
    held(:computer, "IJKLMNOP", at(0, 8), :east),
  ])
  var session = session_of(game, level: each(Level.all))
  expect lead_by_hint(edit session) == 0
}

test "no other last turn would give the computer a bigger lead, on either level" {
  set_time_limit(120s)
  expect_best_turn(last_turn(contested_lot(each(0..200)), :computer), each(Level.all))
}

test "no other last turn would make sure of a bigger lead than the hint, even in mid-turn" {
  set_time_limit(240s)
  seed = each(0..100)
  var game = last_turn(contested_lot(seed), :you)
  dawdle(edit game, each(0, 1 + seed % 4), seed)
  expect_safest_hint(game)
}

test "in a crowded lot too, no other last turn would end the game with a better lead" {
  set_time_limit(240s)
  (player, level) = each((Player.computer, Level.easy), (:computer, :hard), (:you, :hard))
  game = last_turn(crowded_lot(each(0..100), player), player)
  if player == :you { expect_safest_hint(game) } else { expect_best_turn(game, level) }
}
