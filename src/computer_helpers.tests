// Ways to let the computer play. In your seat, it makes the moves that it would give as hints.

import ./computer { Level }
import ./games { Game }
import ./lots { Lot }
import ./trains { Player }

pub fn play_turn(edit game: Game, level: Level) {
  for move in computer.choose_moves(game, level) { _ = game.play(move) }
  _ = game.end_turn()
}

// A finished game in which the player's rival only passed.
pub data Solo {
  game: Game,
  earnings: Int,
  positions: List<Lot>,          // The lot at the start of each of the player's turns.
  partings: List<(Char, Char)>,  // The two carts that each unhooking parted.
}

pub fn play_solo(start: Game, player: Player, level: Level) -> Solo {
  var game = copy start, positions = List<Lot>(), partings = List<(Char, Char)>()
  while not game.is_over() {
    if game.turn == player {
      positions.push(game.lot)
      for move in computer.choose_moves(game, level) {
        if game.play(move) is some(:unhooked(behind, ahead)) {
          partings.push((behind.carts[behind.size() - 1].letter, ahead.carts[0].letter))
        }
      }
    }

    _ = game.end_turn()
  }

  Solo { earnings: game.lot.earnings(player), game, positions, partings }
}

// With a rival who only passes, a position that comes back would keep coming back until closing
// time. Unhooking the same two carts twice is going in circles too.
pub fn expect_no_stall(solo: Solo) {
  expect Set.of(solo.positions).size == solo.positions.size
  expect Set.of(solo.partings).size == solo.partings.size
}
