// Taking back a slip at the bench. A banner remembers just what its last step changed, and not a
// copy of itself, since putting that back would undo any dip, airing or booking that came after.
part of state

// An area has just the squares that changed, which may be fewer than were named. A picture is the
// target from before the step, if there was one.
pub type LastStep = paste(Area) | scrape(Area) | target(Picture?) | sketch(Picture?)

pub table LastStep.verb(self) -> Str {
  :paste(_)  => "paste"
  :scrape(_) => "scrape"
  :target(_) => "target"
  :sketch(_) => "sketch"
}

fn Banner.set_paste(edit self, area: Area, is_pasted: Bool) {
  changed: Area = grid.map(at => area[at] and @cloth.squares[at].is_pasted != is_pasted)
  @cloth.set_paste(area, is_pasted)
  if changed.has(true) {
    @last_step = if is_pasted { :paste(changed) } else { :scrape(changed) }
  }
}

fn Banner.set_target(edit self, target: Picture, step: LastStep) {
  if @target != target { @last_step = step }
  @target = target
}

// Returns the step that was taken back.
pub fn State.undo(edit self, key: BannerKey) -> LastStep {
  claim if succeeds { @accounts_for_dye(old self) }
  claim if succeeds { @adds_no_layer(old self) }
  claim if succeeds {
    @steps_back(old self, key) and @keeps_gallery_order(old self)
  }

  var banner = @banner(key)
  step = banner.last_step.take() else fail Refusal.nothing_to_undo
  if step is :paste(_) | :scrape(_) and banner.cloth.stage is :dripping(_) | :airing(_) {
    fail Refusal.dipped_since
  }

  match step {
    :paste(area) => banner.cloth.set_paste(area, false)
    :scrape(area) => banner.cloth.set_paste(area, true)
    :target(earlier) | :sketch(earlier) => banner.target = earlier
  }

  @banners.put(key, banner)
  step
}

// ## What a step has to remember

pub spec fn Banner.can_undo(self) -> Bool {
  @last_step is some(step) and (step is :target(_) | :sketch(_) or @cloth.stage is :dry)
}

pub spec fn Banner.has_paste_and_target_of(self, other: Banner) -> Bool {
  @target == other.target
    and every at, square in @cloth.squares { square.is_pasted == other.cloth.squares[at].is_pasted }
}

// Without its last step, this banner would have the paste and the target of `earlier`.
spec fn Banner.leads_back_to(self, earlier: Banner) -> Bool {
  step = @last_step else return false
  match step {
    :target(target) | :sketch(target) => Banner { ..self, target }.has_paste_and_target_of(earlier)
    :paste(area) | :scrape(area) => earlier.target == @target
      and every at, square in @cloth.squares {
        was_pasted = if area[at] { step is :scrape(_) } else { square.is_pasted }
        earlier.cloth.squares[at].is_pasted == was_pasted
      }
  }
}

// This banner differs from `earlier` by just its last step.
spec fn Banner.is_one_step_from(self, earlier: Banner) -> Bool {
  @leads_back_to(earlier)
    and @can_undo()
    and @finished_at == earlier.finished_at
    and @finish_number == earlier.finish_number
    and @cloth.stage == earlier.cloth.stage
    and every at, was in earlier.cloth.squares {
      @cloth.squares[at].blue == was.blue and @cloth.squares[at].is_green == was.is_green
    }
}

// Any change to a banner's paste or target since `before` is its new last step, and nothing else
// is.
pub spec fn State.notes_every_step(self, before: State) -> Bool {
  opaque
  every key: BannerKey {
    if before.saved(key) is some(was) and @saved(key) is some(banner) {
      if banner.has_paste_and_target_of(was) {
        banner.last_step == was.last_step
      } else {
        banner.is_one_step_from(was)
      }
    }
  }
}

// The banner with this key is as it was before its last step, and has no other to take back.
pub spec fn State.steps_back(self, before: State, key: BannerKey) -> Bool {
  opaque
  before.saved(key) is some(was)
    and @saved(key) is some(banner)
    and was.is_one_step_from(banner)
    and banner.last_step is none
}

// ## A whole command, during which a layer may set or a turn may come

// Apart from what time does, just the paste has changed, or just the target, as suits the step.
spec fn LastStep.accounts_for(self, was: Banner, banner: Banner, now: Moment) -> Bool {
  match self {
    :target(_) | :sketch(_) =>
      has_only_waited(was, Banner { ..banner, target: was.target, last_step: was.last_step }, now)
    :paste(_) | :scrape(_) => (was.cloth.stage is :dry
        or (was.cloth.stage is :airing(until) and until <= now))
      and banner.finished_at == was.finished_at
      and banner.finish_number == was.finish_number
      and banner.cloth.stage is :dry
      and every at, square in was.cloth.squares { banner.cloth.squares[at].blue == square.dye() }
  }
}

// Each banner has the paste, the target and the last step that it had `before`, unless it has a new
// step that leads back there.
pub spec fn State.remembers_any_slip(self, before: State, now: Moment) -> Bool {
  opaque
  every key: BannerKey {
    if before.saved(key) is some(was) and @saved(key) is some(banner) {
      if banner.has_paste_and_target_of(was) {
        banner.last_step == was.last_step
      } else {
        banner.leads_back_to(was)
          and banner.last_step is some(step)
          and step.accounts_for(was, banner, now)
      }
    }
  }
}

// The banner on the dyer's bench has had its last step taken back, and has no other.
pub spec fn State.has_undone(self, before: State, dyer: Name, now: Moment) -> Bool {
  opaque
  before.bench_banner(dyer) is some(was)
    and @bench_banner(dyer) is some(banner)
    and was.leads_back_to(banner)
    and was.last_step is some(step)
    and step.accounts_for(was, banner, now)
    and banner.last_step is none
}

// A command has three parts: what was due, the action itself, and the turns that it brings on.
pub proof fn a_command_remembers_any_slip(
  start: State,
  ready: State,
  acted: State,
  moved: State,
  now: Moment,
) {
  require every key: BannerKey { has_only_waited(start.saved(key), ready.saved(key), now) }
  require acted.notes_every_step(ready)
  require moved.only_took_turns(acted, now)
  claim moved.remembers_any_slip(start, now)
}

pub proof fn an_undo_command_undoes(
  start: State,
  ready: State,
  acted: State,
  moved: State,
  dyer: Name,
  now: Moment,
) {
  require every key: BannerKey { has_only_waited(start.saved(key), ready.saved(key), now) }
  require start.bench(dyer) is some(key) and acted.steps_back(ready, key)
  require moved.only_took_turns(acted, now), moved.bench(dyer) == start.bench(dyer)
  claim moved.has_undone(start, dyer, now)
}
