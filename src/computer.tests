// How the computer and the hints play before round 16, which is tested in endgame.tests.

import ./computer_helpers { expect_no_stall, play_solo, play_turn }
import ./drawn_lots { crowded_lot }
import ./helpers {
  at, can_be_returned, first_round_of, held, lot_of, rear_squares, released, stray,
}

// Plays the computer's first turn, after which the carts roll once.
fn after_its_turn(loose: [Train], level: Level) -> Lot {
  var game = first_round_of(loose)
  _ = game.end_turn()
  play_turn(edit game, level)
  game.lot
}

test "it attacks a train from the rear" {
  lot = after_its_turn(
    [held(:computer, "A", at(2, 1), :east), held(:you, "BCD", at(4, 3), :south)],
    each(Level.all),
  )

  // Two pushes, a turn, another push and then the join.
  expect lot.loose.size == 1 and lot.loose[0].owner() == :computer
}

test "it releases a train that will roll home, and goes for another" {
  lot = after_its_turn(
    [held(:computer, "AB", at(4, 4), :south), stray("CD", at(5, 2), :west)],
    each(Level.all),
  )

  expect lot.loose[0].is_aimed_at_bay() and not lot.loose[0].is_held
  expect lot.loose[1].is_held_by(:computer)
}

test "the hard level doesn't leave a train where you can take it" {
  lot = after_its_turn(
    [
      held(:you, "A", at(4, 2), :south),
      held(:computer, "BCDE", at(4, 4), :south),
      stray("FG", at(5, 4), :south),
    ],
    :hard,
  )

  expect lot.earnings(:computer) == 10
}

test "unopposed on lots 0 to 9, it finishes well before closing time" {
  solo = play_solo(games.deal(each(0..10)), :computer, :easy)
  expect solo.game.round <= 14 and solo.earnings >= 10
}

test "unopposed on the first hundred lots, it earns well and loses no train of six or more" {
  set_time_limit(120s)
  seed = each(0..100)
  solo = play_solo(games.deal(seed), :computer, :easy)
  expect not solo.game.lot.lost.any(train => train.owner() == :computer and train.size() >= 6)

  // On lot 81 it gives up a train of five, and makes do with smaller ones.
  expect solo.earnings >= if seed == 81 { 7 } else { 10 }
}

// slow/passing.py compares the levels on all two hundred lots.
test "unopposed from lot 1000 on, easy earns $3,800 on two hundred lots, and hard does better" {
  set_time_limit(240s)
  easy = List.filled_by(200, n => play_solo(games.deal(1000 + n), :computer, :easy))
  hard = List.filled_by(10, n => play_solo(games.deal(1000 + n), :computer, :hard))
  for solo in easy + hard { expect_no_stall(solo) }
  expect easy.sum(solo => solo.earnings) >= 3800
  expect hard.sum(solo => solo.earnings) > easy[..10].sum(solo => solo.earnings)
}

test "it splits a train of six and brings it home, and so do the hints" {
  player = each(Player.all)
  var game = first_round_of([held(player, "ABCDEF", at(1, 3), :east)])
  while game.round < 3 { _ = game.end_turn() }
  solo = play_solo(game, player, each(Level.all))
  expect_no_stall(solo)
  expect solo.earnings >= 12
}

test "it and the hints make a train that's too long, where splitting it another way pays more" {
  player = each(Player.all)
  lot = lot_of([held(player, "ABC", at(1, 4), :east), stray("DEF", at(4, 4), :east)])
  solo = play_solo(Game.new(lot), player, each(Level.all))
  expect_no_stall(solo)
  expect solo.earnings >= 15  // Apart, they pay $12.
}

test "it goes to fetch a train that's too long" {
  train = each(stray("ABCDEF", at(1, 0), :east), released(:computer, "ABCDEFG", at(2, 0), :south))
  solo = play_solo(first_round_of([train]), :computer, each(Level.all))
  expect_no_stall(solo)
  expect solo.earnings >= 15
}

test "it saves something of every train that's too long, wherever it holds one" {
  set_time_limit(120s)
  (size, facing) = (each(6..=grid.height), each(Direction.all))
  for rear in rear_squares(size, facing) {
    lot = lot_of([held(:computer, "ABCDEFGHIJKL"[..size], rear, facing)])
    solo = play_solo(Game.new(lot), :computer, :easy)
    expect_no_stall(solo)
    expect solo.earnings >= 10
  }
}

test "while it waits for room to turn, it doesn't keep rejoining what it has unhooked" {
  lot = lot_of([
    held(:computer, "ABCDEFGHI", at(7, 0), :south),
    stray("J", at(5, 0), :south),
    stray("K", at(3, 1), :north),
    stray("LMN", at(0, 6), :south),
  ])

  solo = play_solo(Game.new(lot), :computer, each(Level.all))
  expect_no_stall(solo)
  expect solo.earnings >= 15
}

type Length = Int where 1 <= it <= 9

// It holds a train, which often has a stray right ahead that it could join. You never move.
test "it's paid for a train that can be returned, and never stands holding one that can't" (
  one: Length,
  other: Length,
  facing: Direction,
  square: u8,
  level: Level,
) {
  (size, size_if_joined) = (min(one, other), max(one, other))
  squares = rear_squares(size_if_joined, facing)
  rear = squares[Int(square) % squares.size]
  train = held(:computer, "ABCDEFGHI"[..size], rear, facing)
  var loose: List<Train> = [train]
  if size < size_if_joined {
    loose.push(stray("ABCDEFGHI"[size..size_if_joined], rear.toward(facing, size), facing))
  }

  solo = play_solo(first_round_of(loose), :computer, level)
  for turn in 1..solo.positions.size {
    (before, after) = (solo.positions[turn - 1], solo.positions[turn])

    // It may spend a turn grabbing, making or moving one that it has yet to unhook.
    if after.find_held(:computer) is some(index) and before.loose.has(after.loose[index]) {
      expect can_be_returned(after.loose[index])
    }
  }

  expect solo.earnings >= if can_be_returned(train) { train.worth() } else { 10 }
}

test "it doesn't get stuck near the bank with carts resting on its train" {
  solo = play_solo(games.deal(each(163, 307, 507)), :computer, :easy)
  expect solo.game.round < games.last_round and solo.earnings >= 10
}

test "unopposed in a crowded lot, it never stands still or goes in circles" {
  set_time_limit(120s)
  lot = crowded_lot(each(0..200), :computer)
  expect_no_stall(play_solo(Game.new(lot), :computer, :easy))
}

test "it doesn't hold its train still just to prop up another that it never fetches" {
  lot = lot_of([
    held(:computer, "KLM", at(5, 9), :east),
    released(:computer, "ABCP", at(7, 8), :north),
    stray("DE", at(6, 4), :east),
  ])

  expect_no_stall(play_solo(Game.new(lot), :computer, :easy))
}

test "the hard level outearns the easy one, from either seat" {
  set_time_limit(240s)
  hard_seat = each(Player.all)
  var lead = 0
  for seed in 0..30 {  // One capture swings a game, so a few games would show little.
    var game = games.deal(seed)
    while not game.is_over() {
      play_turn(edit game, if game.turn == hard_seat { :hard } else { :easy })
    }

    lead += game.lot.earnings(hard_seat) - game.lot.earnings(hard_seat.rival())
  }

  expect lead > 0
}
