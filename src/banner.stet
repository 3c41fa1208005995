// One banner: its cloth, its target, what `undo` would take back, and its place in the gallery.
import server/store
import ./cloth { Cloth, Shade }
import ./grid { Area }
import ./notebook
import ./pictures { Picture }
import ./refusal { Refusal }

// The gallery goes by `finish_number`, since the clock can stand still or be set back. Banners that
// were finished before there were numbers all have 0, and go by `finished_at`.
pub data Banner {
  cloth: Cloth,
  target: Picture? = none,
  finished_at: Moment? = none,
  finish_number: Int = 0,
  last_slip: Slip? = none,
}

// Saved yards have this field under its earlier name.
pub Banner is store.Row { last_slip as "last_step" }

// These two name the fields that may differ, so one that's added later has to stay the same.
pub spec fn Banner.differs_only_in_cloth(self, other: Banner) -> Bool {
  self == Banner { ..other, cloth: @cloth }
}

spec fn Banner.differs_only_in_what_slips_touch(self, other: Banner) -> Bool {
  self == Banner { ..other, cloth: @cloth, target: @target, last_slip: @last_slip }
}

// ## The target

pub fn Banner.steps_left(self) -> List<notebook.Step> {
  // The steps never run out on a banner that's too white to finish.
  claim if succeeds and result.is_empty() { @cloth.dye() > 0 or @cloth.stage is :waiting(_) }

  // Any target that has some blue gets a plan, unless a square is already too dark for it.
  claim if @target is some(picture) and picture != pictures.blank {
    succeeds == every at, square in @cloth.planned_squares() { square.dye() <= picture[at] }
  }

  target = @target else fail Refusal.no_target
  is_white = @cloth.dye() == 0 and @cloth.stage is not :waiting(_)
  if target == pictures.blank and is_white { fail Refusal.white_target }
  notebook.steps(@cloth, target)
}

pub fn Banner.matches_target(self) -> Bool { @target == grid.map(at => @cloth.squares[at].blue) }

// ## What time does to it

// Just two things happen to a banner by themselves: an aired layer sets, or its turn comes.
pub spec fn has_only_waited(before: Banner?, after: Banner?, now: Moment) -> Bool {
  has_only_aired(before, after, now) or has_had_turn(before, after, now)
}

// If its layer's airing is over, that has set, and otherwise it's as it was.
pub spec fn has_only_aired(before: Banner?, after: Banner?, now: Moment) -> Bool {
  if before is some(was) and was.cloth.stage is :airing(until) and until <= now {
    after is some(banner)
      and banner.differs_only_in_cloth(was)
      and banner.cloth.is_set_from(was.cloth)
  } else {
    after == before
  }
}

// A waiting banner has gained exactly the layer that was booked, and is on the line for at least
// the shortest airing. Nothing else about it has changed.
pub spec fn has_had_turn(before: Banner?, after: Banner?, now: Moment) -> Bool {
  before is some(was)
    and was.cloth.stage is :waiting(_)
    and after is some(banner)
    and banner.differs_only_in_cloth(was)
    and banner.cloth.squares == was.cloth.planned_squares()
    and banner.cloth.stage is :airing(until)
    and until >= now + 15s
}

// ## Slips

// A change to a banner's paste or target, which `undo` can take back. It holds just what changed,
// since a copy of the whole banner would also take back any dip, airing or booking that came after.
// - An area has just the squares that changed, which may be fewer than were named.
// - A picture is the target from before the slip, if there was one.
pub type Slip = paste(Area) | scrape(Area) | target(Picture?) | sketch(Picture?)

pub table Slip.verb(self) -> Str {
  :paste(_)  => "paste"
  :scrape(_) => "scrape"
  :target(_) => "target"
  :sketch(_) => "sketch"
}

pub fn Banner.set_paste(edit self, area: Area, is_pasted: Bool) {
  changed: Area = grid.map(at => area[at] and @cloth.squares[at].is_pasted != is_pasted)
  @cloth.set_paste(area, is_pasted)
  if changed.has(true) {
    @last_slip = if is_pasted { :paste(changed) } else { :scrape(changed) }
  }
}

pub fn Banner.set_target(edit self, target: Picture) {
  if @target != target { @last_slip = :target(@target) }
  @target = target
}

pub fn Banner.sketch(edit self, area: Area, shade: Shade) {
  sketched = pictures.painted(@target else pictures.blank, area, shade)
  if @target != sketched { @last_slip = :sketch(@target) }
  @target = sketched
}

// Returns the slip that was taken back.
pub fn Banner.undo(edit self) -> Slip {
  slip = @last_slip else fail Refusal.nothing_to_undo
  if slip is :paste(_) | :scrape(_) and @cloth.stage is :dripping(_) | :airing(_) {
    fail Refusal.dipped_since
  }

  match slip {
    :paste(area) => @cloth.set_paste(area, false)
    :scrape(area) => @cloth.set_paste(area, true)
    :target(earlier) | :sketch(earlier) => @target = earlier
  }

  @last_slip = none
  slip
}

pub spec fn Banner.can_undo(self) -> Bool {
  @last_slip is some(slip) and (slip is :target(_) | :sketch(_) or @cloth.stage is :dry)
}

pub spec fn Banner.has_paste_and_target_of(self, other: Banner) -> Bool {
  @target == other.target
    and every at, square in @cloth.squares { square.is_pasted == other.cloth.squares[at].is_pasted }
}

// Without its last slip, this banner would have the paste and the target of `earlier`.
pub spec fn Banner.leads_back_to(self, earlier: Banner) -> Bool {
  slip = @last_slip else return false
  match slip {
    :target(target) | :sketch(target) => Banner { ..self, target }.has_paste_and_target_of(earlier)
    :paste(area) | :scrape(area) => earlier.target == @target
      and every at, square in @cloth.squares {
        was_pasted = if area[at] { slip is :scrape(_) } else { square.is_pasted }
        earlier.cloth.squares[at].is_pasted == was_pasted
      }
  }
}

// This banner differs from `earlier` by just its last slip.
pub spec fn Banner.is_one_slip_from(self, earlier: Banner) -> Bool {
  @leads_back_to(earlier)
    and @can_undo()
    and @differs_only_in_what_slips_touch(earlier)
    and @cloth.stage == earlier.cloth.stage
    and every at, was in earlier.cloth.squares {
      @cloth.squares[at].blue == was.blue and @cloth.squares[at].is_green == was.is_green
    }
}

// Apart from what time does, just the paste has changed, or just the target, as suits the slip.
pub spec fn Slip.accounts_for(self, was: Banner, banner: Banner, now: Moment) -> Bool {
  match self {
    :target(_) | :sketch(_) =>
      has_only_waited(was, Banner { ..banner, target: was.target, last_slip: was.last_slip }, now)
    :paste(_) | :scrape(_) => (was.cloth.stage is :dry
        or (was.cloth.stage is :airing(until) and until <= now))
      and banner.differs_only_in_what_slips_touch(was)
      and banner.cloth.stage is :dry
      and every at, square in was.cloth.squares { banner.cloth.squares[at].blue == square.dye() }
  }
}

// ## The gallery

pub spec fn Banner.can_be_finished(self) -> Bool { @cloth.stage is :dry and @cloth.dye() > 0 }

// Both are finished, and this one comes first in the gallery.
pub spec fn Banner.hangs_ahead_of(self, other: Banner) -> Bool {
  @finished_at is some(mine)
    and other.finished_at is some(theirs)
    and (@finish_number > other.finish_number
      or (@finish_number == other.finish_number and mine > theirs))
}
