// The shared vat. Dips take its dye and stir in air, feeding brings back the dye, and resting
// clears the air.
must not panic

import server/store
import ./cloth { Cloth }
import ./grid { Row }
import ./refusal { Refusal }

pub const capacity = 600
pub const spoiling_air = 60  // With this much air, the dye turns blue in the vat and won't take.
const saturated_air = 100
const air_from_feeding = 20
const air_from_dipping = 3  // A dip stirs in this much, and 1 more for each row that goes under.

// An airing or a rest takes its shortest time in a clear vat, and longer as the vat gains air.
const shortest_airing = 15s
const shortest_rest = 10s
const air_per_extra_second = 2

pub type Measures = Int where 0 <= it <= capacity
pub type Air = Int where 0 <= it <= saturated_air  // As a percentage of all that it can hold.

pub type Vat {
  pub readonly dye: Measures = capacity,
  pub readonly air: Air = 0,
  pub readonly resting_until: Moment? = none,
}

pub Vat is store.Row

pub fn Vat.new() -> Vat { Vat {} }

pub fn Vat.levels(self) -> Text { "The vat has {@dye} dye and {@air} air." }

pub fn Vat.check_open(self) {
  if @resting_until is not none { fail Refusal.vat_resting }
}

fn Vat.stir(edit self, air: Air) { @air = min(@air + air, saturated_air) }

fn Vat.time_for_air(self) -> Duration { (@air / air_per_extra_second) * 1s }

// ## Dipping

// It's open, it isn't spoiled, and it has enough dye for a whole banner.
pub spec fn Vat.is_in_good_order(self) -> Bool {
  @resting_until is none and @air < spoiling_air and @dye >= grid.size
}

// The more air there is in the vat, the longer its layers take to set.
pub fn Vat.airing_time(self) -> Duration {
  claim result >= 15s

  shortest_airing + @time_for_air()
}

// Lowers the bottom `depth` rows into the vat, and returns how much dye they took.
pub fn Vat.dip(edit self, edit banner: Cloth, depth: Row) -> Measures {
  // The cloth gains exactly what the vat loses.
  claim banner.dye() - (old banner).dye() == old @dye - @dye
  claim if succeeds { result == old @dye - @dye }

  // A square that's pasted, or above the surface, gains nothing.
  claim every at, was in (old banner).squares {
    if was.is_pasted or at >= depth * grid.width { banner.squares[at] == was }
  }

  // Every other square gains one layer if it has room, and that layer isn't permanent yet.
  claim if succeeds {
    every at, was in (old banner).squares {
      if not was.is_pasted and at < depth * grid.width {
        banner.squares[at] == cloth.Square { ..was, is_green: was.blue < cloth.darkest }
      }
    }
  }

  claim if succeeds { banner.stage == :dripping((old self).airing_time()) }

  // Every dip disturbs the vat.
  claim if succeeds { @air > old @air }

  // A dip goes ahead exactly when the cloth and the vat are both fit for it.
  spec is_fit = old @resting_until is none and old @air < spoiling_air

  claim succeeds
    == ((old banner).stage is :dry
      and is_fit
      and 0
        < (old banner).soaked(depth, (old self).airing_time()).dye() - (old banner).dye()
        <= old @dye)
  claim if (old self).is_in_good_order()
      and (old banner).stage is :dry
      and any at in 0..grid.size { (old banner).takes_dye(at, depth) } {
    succeeds
  }

  claim if fails { self == old self and banner == old banner }

  banner.check_dry()
  if @resting_until is not none { fail Refusal.dip_must_wait(depth, :lid) }
  if @air >= spoiling_air { fail Refusal.dip_must_wait(depth, :spoiled) }

  soaked = banner.soaked(depth, @airing_time())
  taken = soaked.dye() - banner.dye()
  if taken <= 0 { fail Refusal.nothing_to_dye }
  if taken > @dye {
    fail Refusal.dip_must_wait(depth, :short(needed: taken, left: @dye))
  }

  banner = soaked
  @dye -= taken
  @stir(air_from_dipping + depth)
  taken
}

// ## Tending

// Fills the vat with dye, and returns how much that took.
pub fn Vat.feed(edit self) -> Measures {
  claim @dye == capacity and result == capacity - old @dye

  added = capacity - @dye
  @dye = capacity
  @stir(air_from_feeding)
  added
}

// Puts the lid on as of `start`, which may be past, and returns when the rest ends.
pub fn Vat.rest(edit self, start: Moment) -> Moment {
  claim @dye == old @dye and @resting_until == result

  until = start + shortest_rest + @time_for_air()
  @resting_until = until
  until
}

// Takes the lid off if the rest is over. Returns whether it did.
pub fn Vat.open_if_rested(edit self, now: Moment) -> Bool {
  claim result == (old @resting_until is some(until) and until <= now)
  claim self == if result { Vat { dye: old @dye, air: 0 } } else { old self }

  until = @resting_until else return false
  if now < until { return false }
  @air = 0
  @resting_until = none
  true
}
