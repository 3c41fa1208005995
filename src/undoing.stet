// Taking back a slip at the bench.
part of state

// Returns the slip that was taken back.
pub fn State.undo(edit self, key: BannerKey) -> Slip {
  claim @keeps_promises(old self, key, :undoing)
  claim if succeeds { @takes_back_slip(old self, key) }

  var banner = @banner(key)
  slip = banner.undo()
  @banners.put(key, banner)
  slip
}

// ## What a slip has to remember

// Any change to a banner's paste or target since `before` is its new last slip, and nothing else
// is.
spec fn State.notes_every_slip(self, before: State) -> Bool {
  opaque
  every key: BannerKey {
    if before.saved(key) is some(was) and @saved(key) is some(banner) {
      if banner.has_paste_and_target_of(was) {
        banner.last_slip == was.last_slip
      } else {
        banner.is_one_slip_from(was)
      }
    }
  }
}

// The banner with this key is as it was before its last slip, and has no other to take back.
pub spec fn State.takes_back_slip(self, before: State, key: BannerKey) -> Bool {
  opaque
  before.saved(key) is some(was)
    and @saved(key) is some(banner)
    and was.is_one_slip_from(banner)
    and banner.last_slip is none
}

// ## A whole command, during which a layer may set or a turn may come

// Each banner has the paste, the target and the last slip that it had `before`, unless it has a new
// slip that leads back there.
pub spec fn State.remembers_any_slip(self, before: State, now: Moment) -> Bool {
  opaque
  every key: BannerKey {
    if before.saved(key) is some(was) and @saved(key) is some(banner) {
      if banner.has_paste_and_target_of(was) {
        banner.last_slip == was.last_slip
      } else {
        banner.leads_back_to(was)
          and banner.last_slip is some(slip)
          and slip.accounts_for(was, banner, now)
      }
    }
  }
}

// The banner on the dyer's bench has had its last slip taken back, and has no other.
pub spec fn State.has_undone(self, before: State, dyer: Name, now: Moment) -> Bool {
  opaque
  before.bench_banner(dyer) is some(was)
    and @bench_banner(dyer) is some(banner)
    and was.leads_back_to(banner)
    and was.last_slip is some(slip)
    and slip.accounts_for(was, banner, now)
    and banner.last_slip is none
}

// A command has three parts: what was due, the action itself, and the turns that it brings on.
pub proof fn a_command_remembers_any_slip(
  start: State,
  ready: State,
  acted: State,
  moved: State,
  now: Moment,
) {
  require every key: BannerKey { has_only_waited(start.saved(key), ready.saved(key), now) }
  require acted.notes_every_slip(ready)
  require moved.only_took_turns(acted, now)
  claim moved.remembers_any_slip(start, now)
}

pub proof fn an_undo_command_undoes(
  start: State,
  ready: State,
  acted: State,
  moved: State,
  dyer: Name,
  now: Moment,
) {
  require every key: BannerKey { has_only_waited(start.saved(key), ready.saved(key), now) }
  require start.bench(dyer) is some(key) and acted.takes_back_slip(ready, key)
  require moved.only_took_turns(acted, now), moved.bench(dyer) == start.bench(dyer)
  claim moved.has_undone(start, dyer, now)
}
