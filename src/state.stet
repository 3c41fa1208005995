// The saved yard, and the rules that every change to it has to follow.
part benches, catching_up, dyeing, dyers, gallery, queueing, secrecy, undoing, voting

import server/saved_state
import server/store
import ./banner { Banner, has_had_turn, has_only_aired, has_only_waited, LastStep }
import ./cloth { Cloth }
import ./drawing { Ink }
import ./grid { Row }
import ./motion { Motion }
import ./names { Name }
import ./news { News }
import ./refusal { Refusal }
import ./vat { Vat }
import ./wording { time_left }

const max_dyers = 100_000
const max_banners_each = 40

// `bench` is the title of the banner that the dyer's commands work on.
data Dyer {
  key_hash: [u8; 32],
  bench: Name? = none,
  at_work_until: Moment? = none,
  ink: Ink = :plain,
}

data DyerIndexes { at_work_until: store.Index<Moment> }

DyerIndexes is store.Indexes<Name, Dyer> {
  fn add_keys(edit self, _name: Name, dyer: Dyer) {
    if dyer.at_work_until is some(until) { @at_work_until.add(until) }
  }
}

// The owner, and the title.
pub type BannerKey = (Name, Name)

pub fn full_title(key: BannerKey) -> Text { "{key.0}'s {key.1}" }

data BannerIndexes {
  sets_at: store.Index<Moment>,
  finish_order: store.Index<(Int, Moment)>,
  booking_number: store.Index<Int>,
}

BannerIndexes is store.Indexes<BannerKey, Banner> {
  fn add_keys(edit self, _key: BannerKey, banner: Banner) {
    if banner.cloth.stage is :airing(until) { @sets_at.add(until) }
    if banner.finished_at is some(moment) { @finish_order.add((banner.finish_number, moment)) }
    if banner.cloth.stage is :waiting(booking) { @booking_number.add(booking.number) }
  }
}

pub type State {
  pub readonly vat: Vat = Vat(),
  pub readonly motion: Motion? = none,
  last_vote_ended: Moment? = none,
  last_fed: Moment? = none,     // When the last vote to feed that was carried ended.
  last_holdup: Holdup? = none,  // As of the last change, so that each is announced just once.
  pub news: News = News(),
  dye_fed: Int = 0,   // All that feeding has added.
  dye_lost: Int = 0,  // All that has been rinsed off, or thrown away with a banner.
  dyers: store.Table<Name, Dyer, store.InMemory, DyerIndexes> = store.Table(max_rows: max_dyers),
  banners: store.Table<BannerKey, Banner, store.InMemory, BannerIndexes> =
    store.Table(max_rows: max_dyers * max_banners_each),
}

pub State is store.Tables

pub const database = saved_state.Database<State>.new()

pub fn State.new() -> State { State {} }

pub State is saved_state.Stored {
  // This runs after every change, and nothing is saved if a rule is broken.
  fn rules(before: State, after: State, edit tx: saved_state.Tx) {
    keys_are_fixed = after.dyers.all_changes(
      before.dyers,
      (_, was, dyer) => was is none or was?.key_hash == dyer?.key_hash,
    )
    kept_keys = tx.keeps_rule("a name never passes to someone else", keys_are_fixed)
    proved require kept_keys

    gained_by_cloth = after.banners.total_change(before.banners, dye_in)
    lost = i128(after.dye_lost) - before.dye_lost
    fed = i128(after.dye_fed) - before.dye_fed
    taken_from_vat = fed + before.vat.dye - after.vat.dye
    kept_dye = tx.keeps_rule("all dye is accounted for", gained_by_cloth + lost == taken_from_vat)
    proved require kept_dye

    now = tx.now
    blue_is_earned = after.banners.all_changes(before.banners, (_, was, banner) => {
      banner is not some(kept) or has_earned_blue(was?.cloth else Cloth(), kept.cloth, now)
    })

    kept_blue = tx.keeps_rule("blue only changes as an aired layer sets", blue_is_earned)
    proved require kept_blue

    // The rule above trusts the saved deadline, so this one says where a deadline comes from.
    needed = airing_needed(before, now)
    airing_is_whole = after.banners.all_changes(before.banners, (_, was, banner) => {
      banner is not some(kept) or has_whole_airing(was?.cloth else Cloth(), kept.cloth, needed, now)
    })

    kept_airing = tx.keeps_rule("a layer gets its whole airing time", airing_is_whole)
    proved require kept_airing
  }
}

fn dye_in(banner: Banner) -> Int { banner.cloth.dye() }

// No dye has appeared from nowhere since `before`, and none has vanished.
pub spec fn State.accounts_for_dye(self, before: State) -> Bool {
  taken_from_vat = before.vat.dye + (@dye_fed - before.dye_fed) - @vat.dye
  lost = @dye_lost - before.dye_lost
  @banners.sum_change(before.banners, dye_in) == taken_from_vat - lost
}

fn has_earned_blue(before: Cloth, after: Cloth, now: Moment) -> Bool {
  has_aired = before.stage is :airing(until) and until <= now
  every at, was in before.squares {
    blue = after.squares[at].blue
    blue == was.blue or (has_aired and was.is_green and blue == was.blue + 1)
  }
}

// The least that a layer dipped now may need. This doesn't call `Vat.airing_time`, `Vat.rest` or
// `Motion.verdict`, or a slip there would change the rule too.
fn airing_needed(yard: State, now: Moment) -> Duration {
  time_for_air = (yard.vat.air / 2) * 1s
  has_rested = yard.vat.resting_until is some(until) and until <= now

  // A vote can close, and its whole rest go by, with nothing saved in between.
  has_rested_since_vote = yard.motion is some(open)
    and open.chore is :rest
    and open.closes + 10s + time_for_air <= now
    and open.count(:yes) > open.count(:no)

  if has_rested or has_rested_since_vote { 15s } else { 15s + time_for_air }
}

// A new layer needs its full time, which starts when it's hung. Nothing shortens that later, or
// slips more green under a deadline that's already running. A turn dips and hangs in one change.
fn has_whole_airing(before: Cloth, after: Cloth, needed: Duration, now: Moment) -> Bool {
  if after == before { return true }
  match (before.stage, after.stage) {
    (_, :dry) | (:dry, :waiting(_)) => true
    (:airing(earlier), :waiting(_)) => earlier <= now
    (:dry | :airing(_), :dripping(time)) => time >= needed
    (:dripping(time), :airing(until)) => until >= now + time and after.squares == before.squares
    (:dry | :waiting(_), :airing(until)) => until >= now + needed
    (:airing(earlier), :airing(until)) => earlier <= now and until >= now + needed
    else => false
  }
}

// A whole change has kept the two rules about blue and airing.
pub spec fn State.keeps_airing_rules(self, before: State, now: Moment) -> Bool {
  every key: BannerKey {
    if @banners.row(key) is some(banner) {
      was = before.banners.row(key)?.cloth else Cloth()
      has_earned_blue(was, banner.cloth, now)
        and has_whole_airing(was, banner.cloth, airing_needed(before, now), now)
    }
  }
}

// No banner's blue has changed since `before`, and no layer has been cheated of its airing.
pub spec fn State.respects_airing(self, before: State, now: Moment) -> Bool {
  every key: BannerKey {
    if @banners.row(key) is some(banner) {
      was = before.banners.row(key)?.cloth else Cloth()
      has_whole_airing(was, banner.cloth, before.vat.airing_time(), now)
        and every at, square in was.squares { banner.cloth.squares[at].blue == square.blue }
    }
  }
}

// Every cloth is dry or untouched, with the blue that it had `before` and no new green.
spec fn State.adds_no_layer(self, before: State) -> Bool {
  every key: BannerKey {
    if @banners.row(key) is some(banner) {
      was = before.banners.row(key)?.cloth else Cloth()
      banner.cloth == was
        or (banner.cloth.stage is :dry and every at, square in was.squares {
          banner.cloth.squares[at].blue == square.blue and not banner.cloth.squares[at].is_green
        })
    }
  }
}

// ## Who is affected

// How claims in other modules read a banner.
pub spec fn State.saved(self, key: BannerKey) -> Banner? { @banners.row(key) }

// The key of the banner on a dyer's bench.
pub spec fn State.bench(self, dyer: Name) -> BannerKey? {
  title = @dyers.row(dyer)?.bench else return none
  (dyer, title)
}

pub spec fn State.bench_banner(self, dyer: Name) -> Banner? {
  key = @bench(dyer) else return none
  @saved(key)
}

// Everyone but this dyer has the same key, bench and settings as `before`, and is as much at work.
pub spec fn State.spares_other_dyers(self, before: State, dyer: Name) -> Bool {
  every other: Name {
    other == dyer or @dyers.row(other) == before.dyers.row(other)
  }
}

// Every banner but this one is as it was `before`.
pub spec fn State.spares_other_banners(self, before: State, touched: BannerKey?) -> Bool {
  every key: BannerKey { touched == key or @saved(key) == before.saved(key) }
}
