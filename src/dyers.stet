// Who has joined the yard, and who is at work in it.
part of state

import sha256

const at_work_for = 3m  // How long a dyer counts as being in the yard after doing something.

pub fn State.enroll(edit self, name: Name, key: Str) {
  claim succeeds == ((old @dyers).row(name) is none and (old @dyers).size() < max_dyers)
  claim if succeeds {
    @dyers.row(name) is some(dyer) and dyer.key_hash == sha256.sha256(key)
  }

  claim @spares_other_banners(old self, none) and @spares_other_dyers(old self, name)
  claim identical(@motion, old @motion) and @vat == old @vat

  if @dyers.has(name) { fail Refusal.name_taken }
  if @dyers.size() >= max_dyers { fail Refusal.yard_full }
  @dyers.insert(name, Dyer { key_hash: sha256.sha256(key) })
}

pub fn State.is_key_of(self, name: Name, key: Str) -> Bool {
  claim result == (@dyers.row(name) is some(dyer) and dyer.key_hash == sha256.sha256(key))

  @dyers.get(name) is some(dyer) and sha256.constant_time_eq(dyer.key_hash, sha256.sha256(key))
}

fn State.edit_dyer(edit self, name: Name, make_edit: fn(edit Dyer)) {
  if not @dyers.update(name, dyer => make_edit(edit dyer)) {
    panic("only a dyer who has joined can act")
  }
}

pub fn State.ink_of(self, name: Name) -> Ink {
  @dyers.get(name)?.ink else panic("only a dyer who has joined can look")
}

pub fn State.set_ink(edit self, name: Name, ink: Ink) {
  claim identical(@banners, old @banners) and @spares_other_dyers(old self, name)

  @edit_dyer(name, dyer => { dyer.ink = ink })
}

pub fn State.mark_at_work(edit self, name: Name, now: Moment) {
  @edit_dyer(name, dyer => { dyer.at_work_until = now + at_work_for })
}

fn State.dyers_at_work(self, now: Moment) -> List<Name> {
  claim every name: Name {
    result.has(name) == (@dyers.row(name)?.at_work_until is some(until) and now < until)
  }

  @dyers.all_by(it => it.at_work_until).after(now).keys()
}

// Returns the dyers at work who acted last, and how many others there are, without reading those.
pub fn State.latest_at_work(self, count: Size, now: Moment) -> (List<Name>, Int) {
  names = @dyers.all_by(it => it.at_work_until).after(now).reversed().limit(count).keys()
  (names, @dyers.all_by(it => it.at_work_until).after(now).count() - names.size)
}

pub fn State.arrive(edit self, name: Name, now: Moment) {
  claim @spares_other_banners(old self, none) and @spares_other_dyers(old self, name)
  claim identical(@motion, old @motion) and @vat == old @vat

  @mark_at_work(name, now)
  @news.announce("{name} comes into the yard.", by: name)
}

pub fn State.leave(edit self, name: Name) {
  claim @spares_other_banners(old self, none) and @spares_other_dyers(old self, name)
  claim identical(@motion, old @motion) and @vat == old @vat

  @edit_dyer(name, dyer => { dyer.at_work_until = none })
  @news.announce("{name} leaves the yard.", by: name)
}
