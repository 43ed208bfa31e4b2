// The game in words and pictures. Everything here is plain ASCII, in whole lines.

import ./games { Game }
import ./grid { Direction, Spot }
import ./lots { Event, Lot, Move }
import ./trains { Player, Train }

const square_width = 6
const too_long = "too long to turn into the bay"

table arrow(facing: Direction) -> Str {
  :north => "^"
  :east  => ">"
  :south => "v"
  :west  => "<"
}

table brackets(owner: Player?) -> (Str, Str) {
  some(:you)      => ("(", ")")
  some(:computer) => ("[", "]")
  none            => ("", " ")
}

const legend = [
  "@ you    & computer",
  "",
  " A>   a stray cart",
  "(A>)  yours",
  "[A>]  the computer's",
  "",
  "An arrow marks the",
  "rear cart. = and |",
  "are nested ahead.",
]

pub fn picture(game: Game) -> List<Text> {
  lot = game.lot
  score = "You ${lot.earnings(:you)}, computer ${lot.earnings(:computer)}."
  var lines: List<Text> = [
    "Round {game.round} of {games.last_round}.  {score}  {cart_counts(lot)}",
    "+{"-".repeat(grid.width * square_width)}+",
  ]

  for row in 0..grid.height {
    squares = List.filled_by(grid.width, column => square(lot, Spot { column, row }))
    lines.push("|{squares.join("")}| {legend.get(row) else ""}".trim_end())
  }

  lines.push(bank())
  lines
}

fn bank() -> Text {
  var line = "~"
  for column in 0..grid.width {
    line.add(if column == grid.bay_column { `~\BAY/` } else { "~~~~~~" })
  }

  line + "~"
}

fn cart_counts(lot: Lot) -> Text {
  loose = lots.count_carts(lot.loose)
  returned = lots.count_carts(lot.returned)
  "Carts: {loose} loose, {returned} returned, {lots.count_carts(lot.lost)} lost."
}

fn square(lot: Lot, spot: Spot) -> Text {
  var attendants = ""
  if lot.spot_of(:you) == spot { attendants.add("@") }
  if lot.spot_of(:computer) == spot { attendants.add("&") }
  for train in lot.loose {
    for place, cart in train.carts {
      if train.rear.toward(train.facing, place) != spot { continue }
      (open, close) = brackets(train.owner())
      link = if train.facing is :east | :west { "=" } else { "|" }
      shape = if place == 0 { arrow(train.facing) } else { link }
      return "{attendants}{open}{cart.letter}{shape}{close}".pad_start(square_width)
    }
  }

  (if attendants.is_empty() { ".  " } else { "{attendants}  " }).pad_start(square_width)
}

pub fn prompt(game: Game) -> Text {
  hands = if game.lot.find_held(:you) is some(index) {
    train = game.lot.loose[index]
    value = if train.is_too_long() { too_long } else { "worth ${train.worth()}" }
    "You hold {name(train)}, facing {train.facing.name}, {value}"
  } else {
    "You're on foot"
  }

  "{hands}. {game.moves_left.with_noun("move", "moves")} left (n e s w g r uN p, or help):"
}

// From the rear cart to the nose.
fn name(train: Train) -> Text { train.carts.map(cart => "{cart.letter}").join("-") }

pub fn move_name(move: Move) -> Text {
  match move {
    :go(direction) => direction.name
    :grab => "grab"
    :release => "release"
    :unhook(count) => "unhook {count}"
  }
}

// All the lines that an event gets, whoever caused it.
pub fn announce(event: Event) -> List<Text> {
  require if event is :joined(behind, ahead) { behind.can_join(ahead) }

  made: List<Train> = match event {
    :joined(behind, ahead) => [behind.joined(ahead)]
    :unhooked(behind, ahead) => [behind, ahead]
    :returned(_) | :lost(_) => []
  }

  var lines: List<Text> = ["  {describe(event)}"]
  for train in made {
    if train.is_too_long() { lines.push("  {name(train)} is {too_long}.") }
  }

  lines
}

pub fn describe(event: Event) -> Text {
  match event {
    :joined(behind, ahead) =>
      "{name(behind)} nests into {name(ahead)}. {takeover(behind.owner(), ahead.owner())}"
    :unhooked(behind, ahead) => {
      whose = if behind.owner() == :you { "yours" } else { "the computer's" }
      "{name(ahead)} is unhooked from {name(behind)}. Both trains are {whose}."
    }
    :returned(train) => "{name(train)} is returned, and {payee(train.owner())} ${train.worth()}."
    :lost(train) => "Splash! {name(train)} is afloat."
  }
}

table takeover(new_owner: Player?, old_owner: Player?) -> Str {
  some(:you)      | some(:computer) => "You capture the computer's train!"
  some(:you)      | _               => "The train is yours."
  some(:computer) | some(:you)      => "The computer captures your train!"
  some(:computer) | _               => "The train is the computer's."
  none            | some(:you)      => "A stray is now the rear cart, so you lose the train!"
  none            | some(:computer) => "A stray is now the rear cart, so the computer loses it!"
  none            | none            => "The train is nobody's."
}

table payee(owner: Player?) -> Str {
  some(:you)      => "you collect"
  some(:computer) => "the computer collects"
  none            => "nobody collects its"
}

pub fn verdict(game: Game) -> Text {
  yours = game.lot.earnings(:you)
  theirs = game.lot.earnings(:computer)
  match game.leader() {
    some(:you) => "You win, ${yours} to ${theirs}!"
    some(:computer) => "The computer wins, ${theirs} to ${yours}."
    none => "It's a tie, at ${yours} each."
  }
}
