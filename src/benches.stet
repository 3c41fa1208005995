// A dyer's banners, and the work that's done on them at the bench.
part of state

import ./cloth { Shade }
import ./grid { Area }
import ./pictures { Picture }

pub fn State.banner(self, key: BannerKey) -> Banner {
  @banners.get(key) else fail Refusal.no_such_banner
}

pub fn State.banners_of(self, dyer: Name) -> List<(BannerKey, Banner)> {
  @banners.all().under(dyer).to_list()
}

pub fn State.bench_of(self, dyer: Name) -> BannerKey {
  (dyer, @dyers.get(dyer)?.bench else fail Refusal.empty_bench)
}

pub fn State.put_on_bench(edit self, dyer: Name, title: Name) {
  claim identical(@banners, old @banners) and @spares_other_dyers(old self, dyer)

  if @banner((dyer, title)).finished_at is not none { fail Refusal.finished }
  @edit_dyer(dyer, row => { row.bench = title })
}

pub fn State.start_banner(edit self, dyer: Name, title: Name) {
  claim @keeps_promises(old self, (dyer, title), :plain)
  claim @spares_other_dyers(old self, dyer)

  if @banners.has((dyer, title)) { fail Refusal.title_taken }
  if @banners.count_under(dyer) >= max_banners_each {
    fail Refusal.too_many_banners(max_banners_each)
  }

  @banners.insert((dyer, title), Banner { cloth: Cloth() })
  @put_on_bench(dyer, title)
}

pub fn State.discard(edit self, dyer: Name, title: Name) {
  claim @keeps_promises(old self, (dyer, title), :plain)
  claim @spares_other_dyers(old self, dyer)

  banner = @banner((dyer, title))
  banner.cloth.check_not_waiting()
  @dye_lost += banner.cloth.dye()
  @banners.remove((dyer, title))
  @edit_dyer(dyer, row => if row.bench == title { row.bench = none })
}

pub fn State.set_paste(edit self, key: BannerKey, area: Area, is_pasted: Bool) {
  claim @keeps_promises(old self, key, :plain)

  var banner = @banner(key)
  banner.set_paste(area, is_pasted)
  @banners.put(key, banner)
}

pub fn State.set_target(edit self, key: BannerKey, target: Picture) {
  claim @keeps_promises(old self, key, :plain)

  var banner = @banner(key)
  banner.set_target(target)
  @banners.put(key, banner)
}

pub fn State.sketch(edit self, key: BannerKey, area: Area, shade: Shade) {
  claim @keeps_promises(old self, key, :plain)

  var banner = @banner(key)
  banner.sketch(area, shade)
  @banners.put(key, banner)
}
