// What work on a banner has to promise. A method of State that changes a banner for a command
// claims `keeps_promises`, for its kind of work, and then whatever is special to it. The command
// is held to the same by `acts_fairly`, in actions.stet.
part of state

// Work is `plain` unless it has to break one of the promises below. To book a dip or to hang a
// layer is `dyeing` too.
pub spec type Work = plain | dyeing | undoing | finishing

// `touched` is the banner that's worked on, if there is one.
pub spec fn State.keeps_promises(self, before: State, touched: BannerKey?, work: Work) -> Bool {
  @accounts_for_dye(before)
    and @spares_other_banners(before, touched)
    and (work is :dyeing or @adds_no_layer(before))
    and (work is :undoing | :finishing or @notes_every_slip(before))
    and (work is :finishing or @keeps_gallery_order(before))
}

// ## Dye

// No dye has appeared from nowhere since `before`, and none has vanished.
pub spec fn State.accounts_for_dye(self, before: State) -> Bool {
  taken_from_vat = before.vat.dye + (@dye_fed - before.dye_fed) - @vat.dye
  lost = @dye_lost - before.dye_lost
  @banners.sum_change(before.banners, dye_in) == taken_from_vat - lost
}

// No banner's blue has changed since `before`, and no layer has been cheated of its airing.
pub spec fn State.respects_airing(self, before: State, now: Moment) -> Bool {
  every key: BannerKey {
    if @banners.row(key) is some(banner) {
      was = before.banners.row(key)?.cloth else Cloth()
      has_whole_airing(was, banner.cloth, before.vat.airing_time(), now)
        and every at, square in was.squares { banner.cloth.squares[at].blue == square.blue }
    }
  }
}

// Every cloth is dry or untouched, with the blue that it had `before` and no new green.
spec fn State.adds_no_layer(self, before: State) -> Bool {
  every key: BannerKey {
    if @banners.row(key) is some(banner) {
      was = before.banners.row(key)?.cloth else Cloth()
      banner.cloth == was
        or (banner.cloth.stage is :dry and every at, square in was.squares {
          banner.cloth.squares[at].blue == square.blue and not banner.cloth.squares[at].is_green
        })
    }
  }
}

// ## Who is affected

// Everyone but this dyer has the same key, bench and settings as `before`, and is as much at work.
pub spec fn State.spares_other_dyers(self, before: State, dyer: Name) -> Bool {
  every other: Name {
    other == dyer or @dyers.row(other) == before.dyers.row(other)
  }
}

// Every banner but this one is as it was `before`.
pub spec fn State.spares_other_banners(self, before: State, touched: BannerKey?) -> Bool {
  every key: BannerKey { touched == key or @saved(key) == before.saved(key) }
}

// ## Reading the yard

// How claims in other modules read a banner.
pub spec fn State.saved(self, key: BannerKey) -> Banner? { @banners.row(key) }

// The key of the banner on a dyer's bench.
pub spec fn State.bench(self, dyer: Name) -> BannerKey? {
  title = @dyers.row(dyer)?.bench else return none
  (dyer, title)
}

pub spec fn State.bench_banner(self, dyer: Name) -> Banner? {
  key = @bench(dyer) else return none
  @saved(key)
}
