// Plain values that many tests start from.
import ./grid { Area }

pub const noon = Moment.from_seconds(1_800_000_000)

pub fn area(words: Str) -> Area {
  grid.parse_area(words.words().list()) else panic("{words} isn't an area")
}
