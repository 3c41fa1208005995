// A banner's cloth: its paste, its permanent blue, and the green layer that's waiting to turn blue.
// Other modules can't write its fields, so these methods are all that can happen to it.
must not panic

import server/store
import ./grid { Area, Row }
import ./refusal { Refusal }

pub const darkest = 4

// A number of layers. Each takes one measure of dye.
pub type Shade = u8 where it <= darkest

pub data Square { blue: Shade = 0, is_green: Bool = false, is_pasted: Bool = false }
  where not is_green or blue < darkest

// The measures of dye in the square, which is also its shade once it has aired.
pub fn Square.dye(self) -> Shade {
  if @is_green { @blue + 1 } else { @blue }
}

// A dip that's waiting for its turn. The lowest number goes first.
pub data Booking { number: Int, depth: Row }

pub type Stage = dry | dripping(airing_time: Duration) | airing(until: Moment) | waiting(Booking)

pub type Cloth {
  pub readonly squares: [Square; grid.size] = [Square {}; grid.size],
  pub readonly stage: Stage = :dry,
}
  claim if @stage is :dry | :waiting(_) { @squares.all(square => not square.is_green) }

  // A booked dip has something to dye, so only the vat can hold up the queue.
  claim if @stage is :waiting(booking) {
    any at, square in @squares {
      at < booking.depth * grid.width and not square.is_pasted and square.blue < darkest
    }
  }

pub Cloth is store.Row

pub fn Cloth.new() -> Cloth {
  claim result.dye() == 0 and result.stage is :dry

  Cloth {}
}

pub fn Cloth.dye(self) -> Int { @squares.sum(square => Int(square.dye())) }

pub fn Cloth.check_not_waiting(self) {
  if @stage is :waiting(_) { fail Refusal.waiting }
}

pub fn Cloth.check_dry(self) {
  @check_not_waiting()
  if @stage is not :dry { fail Refusal.still_green }
}

// ## Paste

// Paints paste on an area, or scrapes it off.
pub fn Cloth.set_paste(edit self, area: Area, is_pasted: Bool) {
  claim succeeds == (old @stage is :dry)
  claim if fails { self == old self }
  claim @stage == old @stage
  claim if succeeds {
    every at, was in old @squares {
      @squares[at] == if area[at] { Square { ..was, is_pasted } } else { was }
    }
  }

  @check_dry()
  @squares = grid.map(at => {
    if area[at] { Square { ..@squares[at], is_pasted } } else { @squares[at] }
  })
}

// ## Layers

// Whether a dip to this depth would leave a layer on a square.
pub fn Cloth.takes_dye(self, at: grid.Spot, depth: Row) -> Bool {
  grid.row_of(at) <= depth and not @squares[at].is_pasted and @squares[at].blue < darkest
}

// The squares, with the green layer that a dip to this depth would leave.
fn Cloth.dipped_squares(self, depth: Row) -> [Square; grid.size] {
  grid.map(at => Square { ..@squares[at], is_green: @takes_dye(at, depth) })
}

// Returns the cloth as it would come out of a dip. Only `Vat.dip` has the dye to make that real.
pub fn Cloth.soaked(self, depth: Row, airing_time: Duration) -> Cloth {
  require @stage is :dry
  claim result.stage == :dripping(airing_time)
  claim every at, was in @squares {
    result.squares[at] == Square { ..was, is_green: @takes_dye(at, depth) }
  }

  claim result.dye() - @dye() == result.squares.count(square => square.is_green)

  Cloth { squares: @dipped_squares(depth), stage: :dripping(airing_time) }
}

// Only the time on the line counts as airing. Returns when the layer will set.
pub fn Cloth.hang(edit self, now: Moment) -> Moment {
  claim @squares == old @squares
  claim match old @stage {
    :dripping(time) => succeeds and result == now + time and @stage == :airing(now + time)
    :dry | :airing(_) | :waiting(_) => fails and @stage == old @stage
  }

  match @stage {
    :dry => fail Refusal.no_green_layer
    :airing(_) => fail Refusal.already_hanging
    :waiting(_) => fail Refusal.waiting
    :dripping(time) => {
      @stage = :airing(now + time)
      now + time
    }
  }
}

// This is `before` with its green layer turned blue.
pub spec fn Cloth.is_set_from(self, before: Cloth) -> Bool {
  @stage is :dry and every at, was in before.squares {
    @squares[at] == Square { blue: was.dye(), is_pasted: was.is_pasted }
  }
}

// Turns the green layer blue, if it has hung for long enough. Returns whether it did.
pub fn Cloth.set_if_aired(edit self, now: Moment) -> Bool {
  claim result == (old @stage is :airing(until) and until <= now)
  claim if not result { self == old self }
  claim if result { @is_set_from(old self) }

  :airing(until) = @stage else return false
  if now < until { return false }
  @squares = grid.map(at => Square { blue: @squares[at].dye(), is_pasted: @squares[at].is_pasted })
  @stage = :dry
  true
}

// Washes off the green layer, and returns how much dye that wastes.
pub fn Cloth.rinse(edit self) -> Int {
  claim succeeds == (old @stage is :dripping(_) | :airing(_))
  claim if succeeds { @stage is :dry } else { self == old self }
  claim every at, was in old @squares { @squares[at] == Square { ..was, is_green: false } }
  claim if succeeds { result == (old self).dye() - @dye() }

  @check_not_waiting()
  if @stage is :dry { fail Refusal.no_green_layer }
  before = @dye()
  @squares = grid.map(at => Square { ..@squares[at], is_green: false })
  @stage = :dry
  before - @dye()
}

// ## Waiting for the vat

pub fn Cloth.book(edit self, booking: Booking) {
  claim succeeds
    == (old @stage is :dry and any at in 0..grid.size { (old self).takes_dye(at, booking.depth) })
  claim @squares == old @squares
  claim @stage == if succeeds { :waiting(booking) } else { old @stage }

  @check_dry()
  takes_dye: Area = grid.map(at => @takes_dye(at, booking.depth))
  if not takes_dye.has(true) { fail Refusal.nothing_to_dye }
  @stage = :waiting(booking)
}

pub fn Cloth.end_wait(edit self) {
  require @stage is :waiting(_)

  @stage = :dry
}

// The squares as its turn would leave them, if it's waiting for one, and otherwise as they are.
pub fn Cloth.planned_squares(self) -> [Square; grid.size] {
  claim if @stage is :waiting(booking) {
    every at, was in @squares {
      is_dyed = at < booking.depth * grid.width and not was.is_pasted and was.blue < darkest
      result[at] == Square { ..was, is_green: is_dyed }
    }
  } else {
    result == @squares
  }

  :waiting(booking) = @stage else return @squares
  @dipped_squares(booking.depth)
}
