// Taking back a slip at the bench. A banner remembers just what its last step changed, and not a
// copy of itself, since putting that back would undo any dip, airing or booking that came after.
part of state

// An area has just the squares that changed, which may be fewer than were named. A picture is the
// target from before the step, if there was one.
pub type LastStep = paste(Area) | scrape(Area) | target(Picture?) | sketch(Picture?)

pub table LastStep.verb(self) -> Str {
  :paste(_)  => "paste"
  :scrape(_) => "scrape"
  :target(_) => "target"
  :sketch(_) => "sketch"
}

fn Banner.set_paste(edit self, area: Area, is_pasted: Bool) {
  changed: Area = grid.map(at => area[at] and @cloth.squares[at].is_pasted != is_pasted)
  @cloth.set_paste(area, is_pasted)
  if changed.has(true) {
    @last_step = if is_pasted { :paste(changed) } else { :scrape(changed) }
  }
}

fn Banner.set_target(edit self, target: Picture, step: LastStep) {
  if @target != target { @last_step = step }
  @target = target
}

// Returns the step that was taken back.
pub fn State.undo(edit self, key: BannerKey) -> LastStep {
  claim if succeeds { @accounts_for_dye(old self) }
  claim if succeeds { @adds_no_layer(old self) }

  var banner = @banner(key)
  step = banner.last_step.take() else fail Refusal.nothing_to_undo
  match step {
    :paste(area) => banner.cloth.set_paste(area, false)
    :scrape(area) => banner.cloth.set_paste(area, true)
    :target(earlier) | :sketch(earlier) => banner.target = earlier
  }

  @banners.put(key, banner)
  step
}
