// The saved yard, and the rules that every change to it has to follow.
import sha256
import server/saved_state
import server/store
import ./cloth { Cloth }
import ./grid { Area }
import ./names { Name }
import ./refusal { Refusal }

const max_dyers = 100_000
const max_banners_each = 40

// `bench` is the title of the banner that the dyer's commands work on.
data Dyer { key_hash: [u8; 32], bench: Name? = none }

pub data Banner { cloth: Cloth = Cloth() }

// The owner, and the title.
pub type BannerKey = (Name, Name)

pub fn full_title(key: BannerKey) -> Text { "{key.0}'s {key.1}" }

pub type State {
  dyers: store.Table<Name, Dyer> = store.Table(max_rows: max_dyers),
  banners: store.Table<BannerKey, Banner> = store.Table(max_rows: max_dyers * max_banners_each),
}

pub State is store.Tables

pub const database = saved_state.Database<State>.new()

pub fn State.new() -> State { State {} }

pub State is saved_state.Stored {
  // This runs after every change, and nothing is saved if a rule is broken.
  fn rules(before: State, after: State, edit tx: saved_state.Tx) {
    keys_are_fixed = after.dyers.all_changes(
      before.dyers,
      (_, was, now) => was is none or was?.key_hash == now?.key_hash,
    )
    tx.guard_rule("a name never passes to someone else", keys_are_fixed)
  }
}

// ## Dyers

pub fn State.enroll(edit self, name: Name, key: Str) {
  if @dyers.has(name) { fail Refusal.name_taken }
  if @dyers.size() >= max_dyers { fail Refusal.yard_full }
  @dyers.insert(name, Dyer { key_hash: sha256.sha256(key) })
}

pub fn State.is_key_of(self, name: Name, key: Str) -> Bool {
  @dyers.get(name) is some(dyer) and sha256.constant_time_eq(dyer.key_hash, sha256.sha256(key))
}

// ## Banners

pub fn State.banner(self, key: BannerKey) -> Banner {
  @banners.get(key) else fail Refusal.no_such_banner
}

pub fn State.titles_of(self, dyer: Name) -> List<Name> {
  @banners.all().under(dyer).map(row => row.key().1)
}

pub fn State.bench_of(self, dyer: Name) -> BannerKey {
  (dyer, @dyers.get(dyer)?.bench else fail Refusal.empty_bench)
}

pub fn State.put_on_bench(edit self, dyer: Name, title: Name) {
  if not @banners.has((dyer, title)) { fail Refusal.no_such_banner }
  if not @dyers.update(dyer, row => { row.bench = title }) { panic("a banner's owner has joined") }
}

pub fn State.start_banner(edit self, dyer: Name, title: Name) {
  if @banners.has((dyer, title)) { fail Refusal.title_taken }
  if @banners.count_under(dyer) >= max_banners_each {
    fail Refusal.too_many_banners(max_banners_each)
  }

  @banners.insert((dyer, title), Banner {})
  @put_on_bench(dyer, title)
}

pub fn State.discard(edit self, dyer: Name, title: Name) {
  if not @banners.has((dyer, title)) { fail Refusal.no_such_banner }
  @banners.remove((dyer, title))
  _ = @dyers.update(dyer, row => if row.bench == title { row.bench = none })
}

pub fn State.set_paste(edit self, key: BannerKey, area: Area, is_pasted: Bool) {
  var banner = @banner(key)
  banner.cloth.set_paste(area, is_pasted)
  @banners.put(key, banner)
}
