// What comes due as time passes: layers set, votes close, rests end and turns are taken.
part of state

fn State.aired_banners(self, now: Moment) -> List<BannerKey> {
  claim every key: BannerKey {
    result.has(key)
      == (@banners.row(key) is some(banner)
        and banner.cloth.stage is :airing(until)
        and until <= now)
  }

  @banners.all_by(it => it.sets_at).through(now).keys()
}

pub fn State.has_anything_due(self, now: Moment) -> Bool {
  not @aired_banners(now).is_empty()
    or (@vat.resting_until is some(until) and until <= now)
    or (@motion is some(open) and open.verdict(@dyers_at_work(now), now) is not :undecided)
}

// Does all that has come due.
pub fn State.catch_up(edit self, now: Moment) {
  claim @accounts_for_dye(old self)
  claim @served_in_order(old self) and @passes_nobody(old self) and @has_no_turn_due()
  claim @vat.airing_time() >= airing_needed(old self, now)
  claim identical(@motion, old @motion) or has_reached_verdict()
  claim every key: BannerKey {
    has_only_waited((old @banners).row(key), @banners.row(key), now)
  }

  claim every key: BannerKey {
    if has_had_turn((old self).saved(key), @saved(key), now) {
      @saved(key)?.cloth.stage is some(:airing(until))
        and until >= now + airing_needed(old self, now)
    }
  }

  @set_aired_layers(now)

  // This comes before the lid, since a rest that it starts may be over already.
  @settle_motion(now)
  if @vat.open_if_rested(now) { @news.announce("The lid comes off. The vat is clear again.") }
  @move_queue(now)
}

fn State.set_aired_layers(edit self, now: Moment) {
  claim @banners.sum_change(old @banners, dye_in) == 0
  claim every key: BannerKey {
    has_only_aired((old @banners).row(key), @banners.row(key), now)
  }

  due = @aired_banners(now)
  for done, key in due {
    invariant @banners.sum_change(old @banners, dye_in) == 0
    invariant every other: BannerKey {
      if due[..done].has(other) {
        has_only_aired((old @banners).row(other), @banners.row(other), now)
      } else {
        @banners.row(other) == (old @banners).row(other)
      }
    }

    var banner = @banners.get(key) else panic("the index has only banners that exist")
    if not banner.cloth.set_if_aired(now) { panic("the index has only banners that are due") }
    @banners.put(key, banner)
    @news.announce("{full_title(key)} turns blue on the line.")
  }
}
