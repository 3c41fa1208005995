// Finished banners, and the order that they hang in.
part of state

// No banner has been hung in the gallery since `before`, and none that's kept has moved in it.
spec fn State.keeps_gallery_order(self, before: State) -> Bool {
  opaque
  every key: BannerKey {
    if @saved(key) is some(banner) {
      banner.finished_at == before.saved(key)?.finished_at
        and banner.finish_number == (before.saved(key)?.finish_number else 0)
    }
  }
}

// Washes off the paste, and moves the banner from its owner's bench to the gallery.
pub fn State.finish(edit self, key: BannerKey, now: Moment) {
  claim @keeps_promises(old self, key, :finishing)
  claim @spares_other_dyers(old self, key.0)
  claim succeeds == ((old self).saved(key) is some(banner) and banner.can_be_finished())

  // It goes ahead of all that were finished before it, whatever the time is.
  claim if succeeds {
    every other: BannerKey {
      if other != key and @saved(other) is some(earlier) and earlier.finished_at is not none {
        @saved(key) is some(newest) and newest.hangs_ahead_of(earlier)
      }
    }
  }

  @set_paste(key, grid.everywhere, false)
  banner = @banner(key)
  if banner.cloth.dye() == 0 { fail Refusal.undyed }
  finish_number = if @latest_finished(1) is [(_, latest)] { latest.finish_number + 1 } else { 1 }
  @banners.put(key, Banner { ..banner, finished_at: now, finish_number, last_slip: none })
  @edit_dyer(key.0, dyer => { dyer.bench = none })
}

// The newest comes first.
pub fn State.latest_finished(self, count: Size) -> List<(BannerKey, Banner)> {
  claim every shown in result {
    @saved(shown.0) == shown.1 and shown.1.finished_at is not none
  }

  claim every i in 0..result.size {
    every j in i..result.size { not result[j].1.hangs_ahead_of(result[i].1) }
  }

  // A banner is left out only for want of room, and never for one that hangs behind it.
  claim every key: BannerKey {
    if @saved(key) is some(banner)
        and banner.finished_at is not none
        and not result.has((key, banner)) {
      result.size == count and every shown in result { not banner.hangs_ahead_of(shown.1) }
    }
  }

  @banners.all_by(it => it.finish_order).reversed().limit(count).to_list()
}
