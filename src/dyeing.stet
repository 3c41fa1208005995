// Dipping, hanging and rinsing by hand.
part of state

import ./vat { Measures }

// Returns how much dye the banner took.
pub fn State.dip(edit self, key: BannerKey, depth: Row) -> Measures {
  claim @keeps_promises(old self, key, :dyeing)
  claim if succeeds { (old self).nobody_waits() }

  var banner = @banner(key)
  banner.cloth.check_dry()
  if not @queue().is_empty() { fail Refusal.dip_must_wait(depth, :queue) }
  taken = @vat.dip(edit banner.cloth, depth)
  @banners.put(key, banner)
  taken
}

// Returns when the layer will set.
pub fn State.hang(edit self, key: BannerKey, now: Moment) -> Moment {
  claim @keeps_promises(old self, key, :dyeing)

  var banner = @banner(key)
  until = banner.cloth.hang(now)
  @banners.put(key, banner)
  until
}

// Returns how much dye went down the drain.
pub fn State.rinse(edit self, key: BannerKey) -> Int {
  claim @keeps_promises(old self, key, :plain)

  var banner = @banner(key)
  lost = banner.cloth.rinse()
  @dye_lost += lost
  @banners.put(key, banner)
  lost
}
