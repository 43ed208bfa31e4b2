// A game between the person at the terminal and the computer. It takes lines and gives lines back.

import ./commands
import ./computer { Level }
import ./games { Game }
import ./lots { Move }
import ./view

const help_text = """
  Return shopping carts for their deposits before they roll into the river.

  A turn has {games.moves_per_turn} moves. Type one or several on a line: `e e grab`, or just `eeg`.
    n e s w   On foot, walk a square. Nothing in the lot is in your way.
              Holding a train, push it the way it faces, pull it straight back,
              or turn it to either side. Turning takes a move of its own.
    grab      Take hold of the rear cart on your square, if it's stray or yours.
    release   Let go. The train stays yours, and pays if it rolls into the bay.
    unhook N  Take the front N carts off the train in your hand: `unhook 2` or
              `u2`. You keep hold of the rest, and both trains are yours.
    pass      End your turn early.
  Also: hint, look, help, quit.

  - Push a train into the back of another that faces the same way to join them.
    Whoever owns the rear cart owns it all, even if the other was held.
  - A train of 1, 2, 3, 4 or 5 carts is worth $1, $3, $6, $10 or $15, and so on.
    It's returned when it goes into the bay nose first, facing south.
  - A train swings around its rear cart. 3 carts need 3 by 3 squares to turn.
  - A train of six or more can only be returned if it's built in the bay's
    column, facing south. Any other is too long, and the way to save it is to
    unhook some of its carts.
  - After each round, every train that nobody holds rolls one square south.
    If it faces south, it can roll into the back of another and join it.
  - After round {games.last_round} the store closes. A train that you or the computer still
    holds is wheeled in from wherever it stands, and pays its usual worth,
    unless it's too long. Everything else rolls to the bottom.
  """

pub type Session { pub readonly game: Game, level: Level, has_quit: Bool = false }
  // What you type is never played for the computer, and you're never asked with no move to make.
  claim @game.is_over() or (@game.turn == :you and @game.moves_left > 0)
  // No line skips a round, and one that ends the game leaves it in the round that you typed it in.
  claim every method {
    @game.round == old @game.round or (@game.round == old @game.round + 1 and not @game.is_over())
  }

pub fn Session.new(take game: Game, level: Level) -> Session {
  require game.turn == :you and game.moves_left > 0

  Session { game, level }
}

pub fn Session.is_over(self) -> Bool { @has_quit or @game.is_over() }

pub fn Session.opening(self) -> List<Text> { [help_text, ""] + @look() }

pub fn Session.respond(edit self, line: Str) -> List<Text> {
  command = commands.parse(line) catch bad { return [bad.message, view.prompt(@game)] }
  match command {
    :play(moves, ends_turn) => @play(moves, ends_turn)
    :look => @look()
    :hint => ["Try: {@hint()}", view.prompt(@game)]
    :help => [help_text, view.prompt(@game)]
    :quit => @quit()
  }
}

pub fn Session.quit(edit self) -> List<Text> {
  @has_quit = true
  ["You clock off, and leave the game unfinished."]
}

fn Session.look(self) -> List<Text> {
  view.picture(@game) + [if @game.is_over() { view.verdict(@game) } else { view.prompt(@game) }]
}

fn Session.hint(self) -> Text {
  moves = computer.choose_moves(@game, :hard)
  var words = moves.map(move => view.move_name(move))
  if moves.size < @game.moves_left { words.push("pass") }
  words.join(" ")
}

// The moves are tried on a copy, so that one bad move takes back the whole line.
fn Session.play(edit self, moves: [Move], ends_turn: Bool) -> List<Text> {
  var game = @game, lines: List<Text> = [""]
  for index, move in moves {
    if game.is_over() { break }
    event = game.play(move) catch refusal {
      reason = match refusal {
        lots.Refusal(why) => why.message
        games.OutOfMoves(_) => "that's more moves than you have left"
      }

      culprit = "Move {index + 1} ({view.move_name(move)})"
      return ["{culprit}: {reason}. Nothing has moved.", view.prompt(@game)]
    }

    if event is some(news) { lines += view.announce(news) }
  }

  if (ends_turn or game.moves_left == 0) and not game.is_over() {
    lines += finish_round(edit game, @level)
  }

  @game = game
  lines + @look()
}

// Ends your turn, plays the computer's and lets the carts roll.
fn finish_round(edit game: Game, level: Level) -> List<Text> {
  proved require game.turn == :you
  claim if game.is_over() {
    game.round == old game.round
  } else {
    game.turn == :you and game.moves_left == 5 and game.round == old game.round + 1
  }

  _ = game.end_turn()
  moves = computer.choose_moves(game, level)
  names = if moves.is_empty() { "pass" } else { moves.map(move => view.move_name(move)).join(" ") }
  var lines: List<Text> = ["The computer plays: {names}"]
  for move in moves {
    event = game.play(move) catch _ { panic("the computer plans with the game's own rules") }
    if event is some(news) { lines += view.announce(news) }
  }

  if game.is_over() { return lines }
  is_closing = game.round == games.last_round
  lines.push(if is_closing { "The store closes, and everything rolls." } else { "The carts roll." })
  lines + game.end_turn().flat_map(news => view.announce(news))
}
