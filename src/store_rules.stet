// The rules that the store checks on every change to the yard, before it saves any of it.
part of state

pub State is saved_state.Stored {
  // This runs after every change, and nothing is saved if a rule is broken.
  fn rules(before: State, after: State, edit tx: saved_state.Tx) {
    keys_are_fixed = after.dyers.all_changes(
      before.dyers,
      (_, was, dyer) => was is none or was?.key_hash == dyer?.key_hash,
    )
    kept_keys = tx.keeps_rule("a name never passes to someone else", keys_are_fixed)
    proved require kept_keys

    gained_by_cloth = after.banners.total_change(before.banners, dye_in)
    lost = i128(after.dye_lost) - before.dye_lost
    fed = i128(after.dye_fed) - before.dye_fed
    taken_from_vat = fed + before.vat.dye - after.vat.dye
    kept_dye = tx.keeps_rule("all dye is accounted for", gained_by_cloth + lost == taken_from_vat)
    proved require kept_dye

    now = tx.now
    blue_is_earned = after.banners.all_changes(before.banners, (_, was, banner) => {
      banner is not some(kept) or has_earned_blue(was?.cloth else Cloth(), kept.cloth, now)
    })

    kept_blue = tx.keeps_rule("blue only changes as an aired layer sets", blue_is_earned)
    proved require kept_blue

    // The rule above trusts the saved deadline, so this one says where a deadline comes from.
    needed = airing_needed(before, now)
    airing_is_whole = after.banners.all_changes(before.banners, (_, was, banner) => {
      banner is not some(kept) or has_whole_airing(was?.cloth else Cloth(), kept.cloth, needed, now)
    })

    kept_airing = tx.keeps_rule("a layer gets its whole airing time", airing_is_whole)
    proved require kept_airing
  }
}

fn dye_in(banner: Banner) -> Int { banner.cloth.dye() }

fn has_earned_blue(before: Cloth, after: Cloth, now: Moment) -> Bool {
  has_aired = before.stage is :airing(until) and until <= now
  every at, was in before.squares {
    blue = after.squares[at].blue
    blue == was.blue or (has_aired and was.is_green and blue == was.blue + 1)
  }
}

// The least that a layer dipped now may need. This doesn't call `Vat.airing_time`, `Vat.rest` or
// `Motion.verdict`, or a mistake there would change the rule too.
fn airing_needed(yard: State, now: Moment) -> Duration {
  time_for_air = (yard.vat.air / 2) * 1s
  has_rested = yard.vat.resting_until is some(until) and until <= now

  // A vote can close, and its whole rest go by, with nothing saved in between.
  has_rested_since_vote = yard.motion is some(open)
    and open.chore is :rest
    and open.closes + 10s + time_for_air <= now
    and open.count(:yes) > open.count(:no)

  if has_rested or has_rested_since_vote { 15s } else { 15s + time_for_air }
}

// A new layer needs its full time, which starts when it's hung. Nothing shortens that later, or
// slips more green under a deadline that's already running. A turn dips and hangs in one change.
fn has_whole_airing(before: Cloth, after: Cloth, needed: Duration, now: Moment) -> Bool {
  if after == before { return true }
  match (before.stage, after.stage) {
    (_, :dry) | (:dry, :waiting(_)) => true
    (:airing(earlier), :waiting(_)) => earlier <= now
    (:dry | :airing(_), :dripping(time)) => time >= needed
    (:dripping(time), :airing(until)) => until >= now + time and after.squares == before.squares
    (:dry | :waiting(_), :airing(until)) => until >= now + needed
    (:airing(earlier), :airing(until)) => earlier <= now and until >= now + needed
    else => false
  }
}

// A whole change has kept the two rules about blue and airing.
pub spec fn State.keeps_airing_rules(self, before: State, now: Moment) -> Bool {
  every key: BannerKey {
    if @banners.row(key) is some(banner) {
      was = before.banners.row(key)?.cloth else Cloth()
      has_earned_blue(was, banner.cloth, now)
        and has_whole_airing(was, banner.cloth, airing_needed(before, now), now)
    }
  }
}
