// The saved yard. Each part has one subject, and a new command starts from promises.stet.
part benches
part catching_up
part dyeing
part dyers
part gallery
part promises
part queueing
part secrecy
part store_rules
part undoing
part voting

import server/saved_state
import server/store
import ./banner { Banner, has_had_turn, has_only_aired, has_only_waited, Slip }
import ./cloth { Cloth }
import ./drawing { Ink }
import ./grid { Row }
import ./motion { Motion }
import ./names { Name }
import ./news { News }
import ./refusal { Refusal }
import ./vat { Vat }
import ./wording { time_left }

const max_dyers = 100_000
const max_banners_each = 40

// `bench` is the title of the banner that the dyer's commands work on.
data Dyer {
  key_hash: [u8; 32],
  bench: Name? = none,
  at_work_until: Moment? = none,
  ink: Ink = :plain,
}

data DyerIndexes { at_work_until: store.Index<Moment> }

DyerIndexes is store.Indexes<Name, Dyer> {
  fn add_keys(edit self, _name: Name, dyer: Dyer) {
    if dyer.at_work_until is some(until) { @at_work_until.add(until) }
  }
}

// The owner, and the title.
pub type BannerKey = (Name, Name)

pub fn full_title(key: BannerKey) -> Text { "{key.0}'s {key.1}" }

data BannerIndexes {
  sets_at: store.Index<Moment>,
  finish_order: store.Index<(Int, Moment)>,
  booking_number: store.Index<Int>,
}

BannerIndexes is store.Indexes<BannerKey, Banner> {
  fn add_keys(edit self, _key: BannerKey, banner: Banner) {
    if banner.cloth.stage is :airing(until) { @sets_at.add(until) }
    if banner.finished_at is some(moment) { @finish_order.add((banner.finish_number, moment)) }
    if banner.cloth.stage is :waiting(booking) { @booking_number.add(booking.number) }
  }
}

pub type State {
  pub readonly vat: Vat = Vat(),
  pub readonly motion: Motion? = none,
  last_vote_ended: Moment? = none,
  last_fed: Moment? = none,     // When the last vote to feed that was carried ended.
  last_holdup: Holdup? = none,  // As of the last change, so that each is announced just once.
  pub news: News = News(),
  dye_fed: Int = 0,   // All that feeding has added.
  dye_lost: Int = 0,  // All that has been rinsed off, or thrown away with a banner.
  dyers: store.Table<Name, Dyer, store.InMemory, DyerIndexes> = store.Table(max_rows: max_dyers),
  banners: store.Table<BannerKey, Banner, store.InMemory, BannerIndexes> =
    store.Table(max_rows: max_dyers * max_banners_each),
}

pub State is store.Tables

pub const database = saved_state.Database<State>.new()

pub fn State.new() -> State { State {} }
