// A second, plain version of the rules, which whole games are compared with. It works square by
// square, rolls all the trains at once and calls none of the game's own code.

import random
import ./computer
import ./games { Game }
import ./grid { Direction }
import ./helpers { every_move, moves_with_counts }
import ./lots { Move }
import ./trains { Player }

type Square = (Int, Int)

// The letters and squares run from the rear to the nose.
type Line { letters: Text, squares: List<Square>, facing: Square, owner: Player?, is_held: Bool }

type Model {
  lines: List<Line>,
  spots: Map<Player, Square>,
  dollars: Map<Player, Int> = Map.of_pairs([(Player.you, 0), (Player.computer, 0)]),
  returned: Text = "",
  lost: Text = "",
  round: Int = 1,
}

const down: Square = (0, 1)

table step(direction: Direction) -> Square {
  :north => (0, -1)
  :east  => (1, 0)
  :south => (0, 1)
  :west  => (-1, 0)
}

fn plus(square: Square, way: Square, times: Int = 1) -> Square {
  (square.0 + way.0 * times, square.1 + way.1 * times)
}

fn is_paved(square: Square) -> Bool { 0 <= square.0 <= 8 and 0 <= square.1 <= 11 }

fn Model.is_free(self, square: Square, mover: Line) -> Bool {
  is_paved(square) and @lines.all(line => line == mover or not line.squares.has(square))
}

fn Line.next_square(self) -> Square { plus(@squares[@squares.size - 1], @facing) }

// Joins a line to the one that's right ahead of it, if that faces the same way.
fn Model.nest(edit self, index: Int) -> Bool {
  behind = @lines[index]
  ahead = @lines.find_where(
    line => line.facing == behind.facing and line.squares[0] == behind.next_square()
  ) else return false
  @lines[index].letters = behind.letters + @lines[ahead].letters
  @lines[index].squares = behind.squares + @lines[ahead].squares
  _ = @lines.remove(ahead)
  true
}

fn Model.go_over_bank(edit self, line: Line) {
  if line.facing != down or line.next_square() != (4, 12) {
    @lost.add(line.letters)
    return
  }

  @take_back(line)
}

fn Model.take_back(edit self, line: Line) {
  @returned.add(line.letters)
  owner = line.owner else return
  for dollars in 1..=line.letters.size { @dollars.get_or_insert(owner, 0) += dollars }
}

// Returns whether the move is allowed.
fn Model.play(edit self, player: Player, move: Move) -> Bool {
  spot = @spots.get(player) else panic("both attendants are in the lot")
  held = @lines.find_where(line => line.is_held and line.owner == player)
  match (move, held) {
    (:go(direction), some(index)) => return @steer(player, index, step(direction))
    (:go(direction), none) => {
      if not is_paved(plus(spot, step(direction))) { return false }
      @spots[player] = plus(spot, step(direction))
    }
    (:grab, none) => {
      index = @lines.find_where(line => line.squares[0] == spot) else return false
      if @lines[index].owner is some(owner) and owner != player { return false }
      @lines[index].owner = player
      @lines[index].is_held = true
    }
    (:release, some(index)) => @lines[index].is_held = false
    (:unhook(count), some(index)) => return @unhook(player, index, count)
    (:grab, some(_)) | (:release, none) | (:unhook(_), none) => return false
  }

  true
}

// Hands the carts over one at a time, from the nose.
fn Model.unhook(edit self, player: Player, index: Int, count: Int) -> Bool {
  edit line = @lines[index]
  if count == 0 or count >= line.squares.size { return false }
  var front = Line { letters: "", squares: [], facing: line.facing, owner: player, is_held: false }
  for _ in 0..count {
    front.letters.insert(0, "{line.letters.pop() else panic("the line is long enough")}")
    front.squares.insert(0, line.squares.pop() else panic("the line is long enough"))
  }

  @lines.push(front)
  true
}

fn Model.steer(edit self, player: Player, index: Int, way: Square) -> Bool {
  line = copy @lines[index]
  if way == line.facing and way == down and line.next_square() == (4, 12) {
    @go_over_bank(@lines.remove(index))
    return true
  }

  if way == line.facing and @nest(index) { return true }
  if way == line.facing or plus(way, line.facing) == (0, 0) {
    squares = line.squares.map(square => plus(square, way))
    if not squares.all(square => @is_free(square, line)) { return false }
    @spots[player] = squares[0]
    @lines[index].squares = squares
    return true
  }

  for square in line.squares {
    for aside in 0..line.squares.size {
      if not @is_free(plus(square, way, aside), line) { return false }
    }
  }

  @lines[index].squares = List.filled_by(line.squares.size, n => plus(line.squares[0], way, n))
  @lines[index].facing = way
  true
}

fn Model.roll(edit self) {
  // A line is stuck if it's held, or rests on one that's stuck.
  var stuck = Set<Square>()
  for _ in 0..@lines.size {
    for line in @lines {
      if line.is_held or line.squares.any(square => stuck.has(plus(square, down))) {
        stuck.extend(line.squares)
      }
    }
  }

  for line in replace(edit @lines, []) {
    squares = line.squares.map(square => plus(square, down))
    if stuck.has(line.squares[0]) {
      @lines.push(line)
    } else if squares.all(square => is_paved(square)) {
      @lines.push(Line { ..line, squares })
    } else {
      @go_over_bank(line)
    }
  }

  var index = 0
  while index < @lines.size {
    line = copy @lines[index]
    is_rolling_in = stuck.has(line.squares[0])
      and not line.is_held
      and line.facing == down
      and stuck.has(line.next_square())
    index = if is_rolling_in and @nest(index) { 0 } else { index + 1 }
  }
}

fn Model.close(edit self) {
  for line in replace(edit @lines, []) {
    is_in_lane = line.facing == down and line.squares[0].0 == 4
    if line.is_held and (line.letters.size < 6 or is_in_lane) {
      @take_back(line)
    } else {
      @lines.push(line)
    }
  }

  for edit line in @lines { line.is_held = false }
  while not @lines.is_empty() { @roll() }
}

// The roll belongs to the round that it follows, and the next one begins only if the game goes on.
fn Model.end_round(edit self) {
  if @round == 16 { @close() } else { @roll() }
  if not @lines.is_empty() { @round += 1 }
}

// The order of the lines, and of the carts that have left, isn't part of the rules.
fn Model.tidied(self) -> Model {
  Model {
    ..self,
    lines: @lines.sorted_by(line => line.letters[..]),
    returned: @returned.bytes.sorted().utf8_lossy(),
    lost: @lost.bytes.sorted().utf8_lossy(),
  }
}

fn letters(group: [trains.Train]) -> Text {
  group.flat_map(train => train.carts.map(cart => "{cart.letter}")).join("")
}

// What the real game shows, in the model's terms.
fn observe(game: Game) -> Model {
  lot = game.lot
  lines = lot.loose.map(train => Line {
    letters: letters([train]),
    squares: List.filled_by(train.size(), place => {
      spot = train.rear.toward(train.facing, place)
      (spot.column, spot.row)
    }),
    facing: step(train.facing),
    owner: train.owner(),
    is_held: train.is_held,
  })

  Model {
    lines,
    spots: Map.of(
      Player.all,
      player => (player, (lot.spot_of(player).column, lot.spot_of(player).row)),
    ),
    dollars: Map.of(Player.all, player => (player, lot.earnings(player))),
    returned: letters(lot.returned),
    lost: letters(lot.lost),
    round: game.round,
  }.tidied()
}

// A turn at random is drawn from these. Few trains have over five carts, so with higher counts it
// would be mostly refusals.
const random_moves: List<Move> = moves_with_counts(0, 4)

// Makes a move in both, and returns what the game says happened.
fn play_both(edit game: Game, edit model: Model, move: Move) -> lots.Event? {
  is_allowed = model.play(game.turn, move)
  var was_allowed = true
  event = game.play(move) catch _ {
    was_allowed = false
    none
  }

  expect was_allowed == is_allowed
  expect observe(game) == model.tidied()
  event
}

fn is_capture(event: lots.Event?) -> Bool {
  event is some(:joined(behind, ahead))
    and ahead.owner() is not none
    and ahead.owner() != behind.owner()
}

fn is_saved_by_closing(train: trains.Train) -> Bool {
  train.is_held and not train.is_aimed_at_bay() and not train.is_too_long()
}

// Random moves alone would seldom build a train, so the computer plays most of the turns.
test "whole games agree with the plain rules, for every move that could be tried on the way" {
  set_time_limit(120s)
  var pushed_captures = 0, rolled_captures = 0, closings = 0, unhookings = 0, wheelings = 0
  for seed in 0..100 {
    var game = games.deal(seed), model = observe(game), rng = random.new(seed)
    for turn in 1..=32 {
      moves = if rng.chance(0.25) {
        List.filled_by(5, _ => random_moves[rng.below(random_moves.size)])
      } else {
        computer.choose_moves(game, :easy)
      }

      for move in moves {
        for other in every_move {
          var game_aside = copy game, model_aside = copy model
          _ = play_both(edit game_aside, edit model_aside, other)
        }

        event = play_both(edit game, edit model, move)
        if is_capture(event) { pushed_captures += 1 }
        if event is some(:unhooked(_, _)) { unhookings += 1 }
      }

      if turn == 32 and not game.is_over() { closings += 1 }
      if turn == 32 {
        wheelings += game.lot.loose.count(train => is_saved_by_closing(train))
      }

      events = game.end_turn()
      rolled_captures += events.count(event => is_capture(event))

      // Each join or exit leaves one train fewer, so none is announced twice or made up.
      expect events.size == model.lines.size - game.lot.loose.size
      if turn % 2 == 0 { model.end_round() }
      expect observe(game) == model.tidied()
    }

    expect game.is_over()
  }

  // The games have to reach the rare cases, or they'd show little.
  expect pushed_captures > 0 and rolled_captures > 0 and closings > 0 and unhookings > 0
  expect wheelings > 0
}
