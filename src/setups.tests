// Ways to bring a yard to a known state, with or without a server. Each starts with the dyers at
// work, and a white banner called x on every bench.
import ./names { Name }

// Who sends which lines, in order. All of them have to be accepted.
pub type Setup = List<(Name, List<Text>)>

pub const trio: List<Name> = ["ann", "bob", "cat"]

// Ann's x is dripping, and the vat has 483 dye and 12 air.
pub const one_dip: Setup = [("ann", ["dip 9"])]

// Bob's `feed` has just carried Ann's, and the vat has 600 dye and 32 air.
pub const a_feeding: Setup = one_dip + [("ann", ["feed"]), ("bob", ["feed"])]

// Every x is white, the vat has 483 dye, and its lid is on for 16 seconds.
pub const lid_on: Setup = one_dip + [("ann", ["rinse", "rest"]), ("bob", ["yes rest"])]

// These follow `lid_on`, and their turns leave 314 dye and 22 air.
pub const three_bookings: Setup = [("cat", ["queue 9"]), ("bob", ["queue 3"]), ("ann", ["queue 1"])]

// Every x is white, and the vat has 106 dye and 53 air.
pub const low_vat: Setup = rinsed_dips([9, 9, 9, 9, 2])

// Every x is white, and the vat has 15 dye and 60 air.
pub const spoiled_vat: Setup = rinsed_dips([9, 9, 9, 9, 9])

fn rinsed_dips(depths: [Int]) -> Setup { depths.map(depth => ("ann", ["dip {depth}", "rinse"])) }
