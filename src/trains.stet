// Carts, and the trains that they nest into. A lone cart is a train of one.

import ./grid { Area, Direction, Patch, Spot }

pub type Player = you | computer

pub fn Player.rival(self) -> Player {
  claim result != self

  if self == :you { :computer } else { :you }
}

// A cart has no owner until somebody grabs it.
pub data Cart { letter: Char, owner: Player? }

// The carts are listed from the rear to the nose, and each fills one square of a straight line.
pub type Train {
  pub readonly carts: List<Cart>,
  pub readonly rear: Spot,
  pub readonly facing: Direction,
  pub readonly is_held: Bool,
}
  claim @carts.size > 0
  claim if @is_held { @carts[0].owner is not none }

pub fn Train.stray(letter: Char, spot: Spot, facing: Direction) -> Train {
  Train { carts: [Cart { letter, owner: none }], rear: spot, facing, is_held: false }
}

pub fn Train.size(self) -> Int { @carts.size }

// Whether the first cart is right behind the second.
pub spec fn Train.has_nested(self, behind: Char, ahead: Char) -> Bool {
  any place in 1..@carts.size {
    @carts[place - 1].letter == behind and @carts[place].letter == ahead
  }
}

// Control isn't stored, so it can't disagree with the rear cart.
pub fn Train.owner(self) -> Player? { @carts[0].owner }

pub fn Train.is_held_by(self, player: Player) -> Bool {
  claim result == (@is_held and @carts[0].owner == player)

  @is_held and @owner() == player
}

// The deposit in dollars. The first cart is worth $1, the second $2, and so on.
pub fn Train.worth(self) -> Int {
  claim 2 * result == @carts.size * (@carts.size + 1)

  @size() * (@size() + 1) / 2
}

pub fn Train.nose(self) -> Spot { @rear.toward(@facing, @size() - 1) }

// The squares that its carts stand on.
pub spec fn Train.patch(self) -> Patch { @rear.patch().stretched(@facing, @carts.size - 1) }

// The lot's claims keep patches paved and apart. This is what makes them hold of the carts too, and
// no other claim says it. It's proved although nothing calls it.
pub proof fn patch_covers_carts(train: Train, place: Int, spot: Spot) {
  require 0 <= place < train.carts.size and spot.is_from(train.rear, train.facing, place)

  claim train.patch().left <= spot.column <= train.patch().right
  claim train.patch().top <= spot.row <= train.patch().bottom
}

pub fn Train.area(self) -> Area {
  claim result.patch() == @patch()

  Area.between(@rear, @nose())
}

// A train swings around its rear cart, and sweeps a square that's as wide as the train is long.
pub fn Train.turning_room(self, direction: Direction) -> Area {
  claim if direction != @facing and direction != grid.opposite(@facing) {
    result.patch() == @patch().stretched(direction, @carts.size - 1)
  }

  Area.between(@rear, @nose().toward(direction, @size() - 1))
}

// Whether rolling straight down would take the train nose first into the bay.
pub fn Train.is_aimed_at_bay(self) -> Bool {
  claim result == (@facing == :south and @rear.column == 4)

  @facing == :south and @rear.column == grid.bay_column
}

// Whether the train isn't aimed at the bay, and is too long to turn in the bay's column.
pub fn Train.is_too_long(self) -> Bool {
  claim result == (@carts.size >= 6 and not (@facing == :south and @rear.column == 4))

  room = max(grid.bay_column + 1, grid.width - grid.bay_column)
  @size() > room and not @is_aimed_at_bay()
}

pub fn Train.is_at_bank(self) -> Bool {
  claim result == (@patch().bottom == 11)

  @area().bottom == grid.height - 1
}

pub fn Train.shifted(self, direction: Direction) -> Train {
  claim result.carts == @carts and result.is_held == @is_held
  claim result.rear.is_from(@rear, direction, 1) and result.facing == @facing

  Train { ..self, rear: @rear.toward(direction) }
}

pub fn Train.turned(self, facing: Direction) -> Train {
  claim result.carts == @carts and result.is_held == @is_held
  claim result.rear == @rear and result.facing == facing

  Train { ..self, facing }
}

pub fn Train.grabbed(self, player: Player) -> Train {
  proved require @owner() != player.rival()
  claim result.carts.map(cart => cart.letter) == @carts.map(cart => cart.letter)
  claim result.rear == @rear and result.facing == @facing
  claim result.is_held and result.carts[0].owner == player

  var carts = @carts
  carts[0].owner = player
  Train { ..self, carts, is_held: true }
}

pub fn Train.released(self) -> Train {
  claim result.carts == @carts and not result.is_held
  claim result.rear == @rear and result.facing == @facing

  Train { ..self, is_held: false }
}

// Whether the two face the same way, with this one's nose against the other's rear cart.
pub spec fn Train.is_right_behind(self, ahead: Train) -> Bool {
  @facing == ahead.facing and ahead.rear.is_from(@rear, @facing, @carts.size)
}

pub fn Train.can_join(self, ahead: Train) -> Bool {
  claim result == @is_right_behind(ahead)

  @facing == ahead.facing and @nose().toward(@facing) == ahead.rear
}

// Nobody moves when two trains join, but whoever held the one ahead loses their grip.
pub fn Train.joined(self, ahead: Train) -> Train {
  proved require @is_right_behind(ahead)
  claim result.carts == @carts + ahead.carts
  claim result.owner() == @carts[0].owner
  claim result.rear == @rear and result.facing == @facing and result.is_held == @is_held

  Train { ..self, carts: @carts + ahead.carts }
}

// Takes so many carts off the front, and returns the rear part and then the front one. No cart
// moves, and the front part goes to this train's owner, whoever had its carts before.
pub fn Train.unhooked(self, count: Int) -> (Train, Train) {
  proved require 0 < count < @carts.size

  kept = @size() - count
  var carts = copy @carts[kept..]
  carts[0].owner = @owner()
  (
    Train { ..self, carts: @carts[..kept] },
    Train { ..self, carts, rear: @rear.toward(@facing, kept), is_held: false },
  )
}
