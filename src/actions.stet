// The commands that change the yard. Each edits a draft, which is discarded if it's refused.
import ./banner { has_only_waited }
import ./cloth { Cloth }
import ./drawing
import ./grid
import ./motion { Motion }
import ./names { Name }
import ./notebook { after_step, mark_of, Step }
import ./pictures
import ./protocol { Action }
import ./refusal { Refusal }
import ./state {
  a_command_passes_nobody, a_command_remembers_any_slip, an_undo_command_undoes, BannerKey, State,
  Work,
}
import ./views
import ./wording { time_left }

// The one banner that an action may change, if there is one.
spec fn worked_on(state: State, dyer: Name, action: Action) -> BannerKey? {
  match action {
    :new(title) | :discard(title) => (dyer, title)
    :step(_) | :rinse | :queue(_) | :target(_) | :sketch(_, _) | :next | :undo | :finish =>
      state.bench(dyer)
    :unqueue => state.queued_by(dyer)
    :use(_) | :propose(_) | :vote(_, _) | :say(_) | :set_ink(_) => none
  }
}

spec fn kind_of_work(action: Action) -> Work {
  match action {
    :step(:dip(_) | :hang) | :queue(_) | :next => :dyeing
    :undo => :undoing
    :finish => :finishing
    else => :plain
  }
}

spec fn keeps_bench(action: Action) -> Bool {
  action is not :new(_) | :use(_) | :discard(_) | :finish
}

// Whether this square may be under the surface. `next` dips as deep as the notebook says.
spec fn may_submerge(action: Action, at: Int) -> Bool {
  action is :next or (action is :step(:dip(depth)) | :queue(depth) and at < depth * grid.width)
}

// On every saved banner, a square gains dye, or is booked to, only if it's bare and the action
// submerges it.
spec fn dyes_only_bare_squares(before: State, after: State, action: Action) -> Bool {
  every key: BannerKey {
    if after.saved(key) is some(banner) {
      every at, was in (before.saved(key)?.cloth else Cloth()).planned_squares() {
        banner.cloth.planned_squares()[at].dye() <= was.dye()
          or (not was.is_pasted and may_submerge(action, at))
      }
    }
  }
}

// What every action promises, whatever else it does. `run` builds its own claims on this, since
// they also have to allow for the layers that set and the turns that come during a command.
spec fn acts_fairly(before: State, after: State, dyer: Name, action: Action, now: Moment) -> Bool {
  after.keeps_promises(before, worked_on(before, dyer, action), kind_of_work(action))
    and after.spares_other_dyers(before, dyer)
    and after.respects_airing(before, now)
    and dyes_only_bare_squares(before, after, action)
    and after.passes_nobody(before)
    and after.books_at_the_back(before)
}

// The saved banner on the dyer's bench has changed just as the notebook expects of this step.
pub spec fn has_taken(before: State, after: State, dyer: Name, step: Step) -> Bool {
  before.bench_banner(dyer) is some(was)
    and was.cloth.stage is not :waiting(_)
    and after.bench(dyer) == before.bench(dyer)
    and after.bench_banner(dyer) is some(banner)
    and banner.cloth.stage is not :waiting(_)
    and banner.target == was.target
    and (banner.cloth.stage is :dripping(_)) == (step is :dip(_))
    and every at, square in was.cloth.squares {
      mark_of(banner.cloth.squares[at]) == after_step(mark_of(square), at, step)
    }
}

// The banner on the dyer's bench is waiting for a dip to this depth, or has had that dip and been
// hung. Either way, its squares come out just as the notebook expects of the dip.
spec fn has_booked(before: State, after: State, dyer: Name, depth: grid.Row) -> Bool {
  before.bench_banner(dyer) is some(was)
    and was.cloth.stage is not :waiting(_)
    and after.bench(dyer) == before.bench(dyer)
    and after.bench_banner(dyer) is some(banner)
    and banner.target == was.target
    and banner.cloth.stage is :waiting(_) | :airing(_)
    and every at, square in was.cloth.squares {
      mark_of(banner.cloth.planned_squares()[at]) == after_step(mark_of(square), at, :dip(depth))
    }
}

// The banner on the bench is at the right stage for this step. For a dip, nobody is waiting, the
// vat is in good order, with enough dye for a whole banner, and some square would take it.
pub spec fn is_ready_for(state: State, dyer: Name, step: Step) -> Bool {
  banner = state.bench_banner(dyer) else return false
  match step {
    :scrape(_) | :paste(_) => banner.cloth.stage is :dry
    :hang => banner.cloth.stage is :dripping(_)
    :dip(_) => banner.cloth.stage is :dry
      and state.nobody_waits()
      and state.vat.is_in_good_order()
      and any at, square in banner.cloth.squares {
        after_step(mark_of(square), at, step).shade > square.dye()
      }
  }
}

// No square of the banner on the bench has more dye than its target.
spec fn is_within_target(state: State, dyer: Name) -> Bool {
  state.bench_banner(dyer) is some(banner)
    and banner.target is some(target)
    and every at, square in banner.cloth.squares { square.dye() <= target[at] }
}

// Returns the reply.
pub fn run(edit state: State, dyer: Name, action: Action, now: Moment) -> Text {
  claim if succeeds { state.accounts_for_dye(old state) }
  claim if succeeds { state.keeps_airing_rules(old state, now) }
  claim if succeeds { dyes_only_bare_squares(old state, state, action) }
  claim if succeeds and action is :step(step) { has_taken(old state, state, dyer, step) }
  claim if succeeds and action is :queue(depth) { has_booked(old state, state, dyer, depth) }
  claim if succeeds and action is :next { is_within_target(state, dyer) }
  claim if succeeds and keeps_bench(action) { state.bench(dyer) == (old state).bench(dyer) }

  // A slip is remembered, and `undo` takes it back whenever the banner's stage allows.
  claim if succeeds and action is not :undo | :finish { state.remembers_any_slip(old state, now) }

  claim if succeeds and action is :undo { state.has_undone(old state, dyer, now) }
  claim if action is :undo and (old state).bench_banner(dyer) is some(was) and was.can_undo() {
    succeeds
  }

  // Nobody gets dye ahead of a dyer who's waiting, and no turn is left that the vat could take.
  claim if succeeds { state.passes_nobody(old state) and state.has_no_turn_due() }

  // It adds no refusal to those of `perform`, whose claims say when a step has to go ahead.
  claim if fails { perform(dyer: dyer, action: action) failed _ }

  // A dyer casts only their own vote, and only the one that they gave. To ask is to vote yes.
  claim before Motion.cast(_, voter, vote) {
    voter == dyer
      and ((action is :vote(given, _) and vote == given)
        or (action is :propose(_) and vote is :yes))
  }

  // A vote that names a chore never counts for the other one.
  claim before Motion.cast(open, _, _) {
    if action is :vote(_, some(chore)) | :propose(chore) { open.chore == chore }
  }

  claim if succeeds and action is :vote(vote, named) {
    State.vote(dyer: dyer, vote: vote, named: named, now: now) returned _
  }

  // Other dyers are left alone, and nothing but time happens to their banners.
  claim if succeeds { state.spares_other_dyers(old state, dyer) }
  claim if succeeds {
    every key: BannerKey {
      if key.0 != dyer {
        has_only_waited((old state).saved(key), state.saved(key), now)
      }
    }
  }

  // The same goes for the dyer's own banners, apart from the one that the command is about.
  claim if succeeds {
    every key: BannerKey {
      worked_on(old state, dyer, action) == key
        or (action is :unqueue and (old state).booking(key) is not none)
        or has_only_waited((old state).saved(key), state.saved(key), now)
    }
  }

  state.catch_up(now)
  state.mark_at_work(dyer, now)
  spec ready = state
  reply = perform(edit state, dyer, action, now)
  spec acted = state
  state.move_queue(now)
  prove state.passes_nobody(old state) by {
    a_command_passes_nobody(old state, ready, acted, state, now)
  }

  prove if action is not :undo | :finish { state.remembers_any_slip(old state, now) } by {
    a_command_remembers_any_slip(old state, ready, acted, state, now)
  }

  prove if action is :undo { state.has_undone(old state, dyer, now) } by {
    an_undo_command_undoes(old state, ready, acted, state, dyer, now)
  }

  reply
}

fn perform(edit state: State, dyer: Name, action: Action, now: Moment) -> Text {
  claim if succeeds { acts_fairly(old state, state, dyer, action, now) }
  claim if succeeds and action is :step(step) { has_taken(old state, state, dyer, step) }
  claim if succeeds and action is :queue(depth) { has_booked(old state, state, dyer, depth) }
  claim if succeeds and action is :next {
    is_within_target(state, dyer) and state.bench_banner(dyer)?.cloth.stage is not some(:waiting(_))
  }

  claim if action is :step(step) and is_ready_for(old state, dyer, step) { succeeds }
  claim if succeeds and keeps_bench(action) { state.bench(dyer) == (old state).bench(dyer) }
  claim state.vat.air >= (old state).vat.air
  claim if action is not :propose(_) | :vote(_, _) { identical(state.motion, old state.motion) }

  // `undo` takes back the last slip of the banner on the bench, once, and isn't refused without
  // cause.
  claim if action is :undo {
    succeeds == ((old state).bench_banner(dyer) is some(was) and was.can_undo())
  }

  claim if succeeds and action is :undo {
    (old state).bench(dyer) is some(key) and state.takes_back_slip(old state, key)
  }

  ink = state.ink_of(dyer)
  match action {
    :new(title) => {
      state.start_banner(dyer, title)
      views.banner(state, (dyer, title), ink, now)
    }
    :use(title) => {
      state.put_on_bench(dyer, title)
      views.banner(state, (dyer, title), ink, now)
    }
    :discard(title) => {
      state.discard(dyer, title)
      "You throw away {title}."
    }
    :step(step) => take_step(edit state, dyer, step, now)
    :rinse => {
      key = state.bench_of(dyer)
      lost = state.rinse(key)
      "The green runs out, and {lost} dye goes down the drain.\n{views.banner(state, key, ink, now)}"
    }
    :queue(depth) => "You join the queue, in place {state.join_queue(dyer, depth)}."
    :unqueue => {
      state.leave_queue(dyer)
      "You leave the queue."
    }
    :target(picture) => {
      key = state.bench_of(dyer)
      state.set_target(key, picture)
      views.banner(state, key, ink, now)
    }
    :sketch(shade, area) => {
      key = state.bench_of(dyer)
      state.sketch(key, area, shade)
      views.banner(state, key, ink, now)
    }
    :next => take_next_step(edit state, dyer, now)
    :undo => {
      key = state.bench_of(dyer)
      slip = state.undo(key)
      "You take back your {slip.verb()}.\n{views.banner(state, key, ink, now)}"
    }
    :finish => {
      key = state.bench_of(dyer)
      state.finish(key, now)
      praise = if state.banner(key).matches_target() { ", true to its target" } else { "" }
      state.news.announce("{dyer} hangs {key.1} in the gallery{praise}.", by: dyer)
      "You wash it out and hang it up{praise}.\n{views.banner(state, key, ink, now)}"
    }
    :propose(chore) => {
      state.propose(dyer, chore, now)
      _ = state.vote(dyer, :yes, chore, now)
      "You ask to {chore.name} the vat, and vote yes."
    }
    :vote(vote, named) => {
      chore = state.vote(dyer, vote, named, now)
      "You vote {vote.name} on whether to {chore.name} the vat."
    }
    :say(words) => {
      state.news.announce("{dyer} says: {words}", by: dyer)
      "You say: {words}"
    }
    :set_ink(chosen) => {
      state.set_ink(dyer, chosen)
      drawing.legend(chosen)
    }
  }
}

fn take_next_step(edit state: State, dyer: Name, now: Moment) -> Text {
  claim if succeeds { acts_fairly(old state, state, dyer, :next, now) }

  // It takes the first step of the plan, which never leaves a square too dark.
  claim if succeeds {
    (old state).bench_banner(dyer) is some(banner)
      and banner.steps_left() returns plan
      and plan.first() is some(step)
      and has_taken(old state, state, dyer, step)
  }

  claim if succeeds { is_within_target(state, dyer) }

  // It only says that the work is done if the banner's blue is exactly its target, and `finish`
  // would take it.
  claim if fails :plan_done {
    state.bench_banner(dyer) is some(banner)
      and banner.can_be_finished()
      and banner.target is some(target)
      and every at, square in banner.cloth.squares { square.blue == target[at] }
  }

  // A waiting banner is refused as that. Otherwise, where the notebook has no plan, it gives the
  // notebook's reason.
  claim if (old state).bench_banner(dyer) is some(banner) {
    if banner.cloth.stage is :waiting(_) {
      fails :waiting
    } else if banner.steps_left() fails reason {
      fails reason
    }
  }

  // It never says to wait for a layer that would leave a square too dark.
  claim if fails :already_hanging { is_within_target(old state, dyer) }

  // While there's work to do, it's only refused for a layer on the line, the queue or the vat.
  claim if is_within_target(old state, dyer)
      and (old state).bench_banner(dyer)?.target != pictures.blank
      and (old state).nobody_waits()
      and (old state).vat.is_in_good_order()
      and (old state).bench_banner(dyer)?.cloth.stage is not some(:airing(_)) {
    succeeds or fails :plan_done
  }

  banner = state.banner(state.bench_of(dyer))
  banner.cloth.check_not_waiting()
  plan = banner.steps_left()
  if banner.cloth.stage is :airing(_) { fail Refusal.already_hanging }
  step = plan.first() else fail Refusal.plan_done
  prove notebook.is_workable(banner.cloth, plan[..1])
  prove every at, square in banner.cloth.squares {
    notebook.after_steps(square, at, plan[..1]) == after_step(mark_of(square), at, step)
  }

  // Only the queue or the vat could hold it up.
  prove if state.nobody_waits() and state.vat.is_in_good_order() { is_ready_for(state, dyer, step) }

  "The notebook says: {protocol.write_step(step)}\n{take_step(edit state, dyer, step, now)}"
}

fn take_step(edit state: State, dyer: Name, step: Step, now: Moment) -> Text {
  claim if succeeds { acts_fairly(old state, state, dyer, :step(step), now) }

  // A step does what the notebook expects, and isn't refused without cause.
  claim if succeeds { has_taken(old state, state, dyer, step) }
  claim if is_ready_for(old state, dyer, step) { succeeds }

  // The dyer's own banner gains what the vat loses.
  claim if succeeds {
    (old state).bench_banner(dyer) is some(was)
      and state.bench_banner(dyer) is some(banner)
      and banner.cloth.dye() - was.cloth.dye() == (old state).vat.dye - state.vat.dye
  }

  (key, ink) = (state.bench_of(dyer), state.ink_of(dyer))
  match step {
    :paste(area) => {
      state.set_paste(key, area, true)
      views.banner(state, key, ink, now)
    }
    :scrape(area) => {
      state.set_paste(key, area, false)
      views.banner(state, key, ink, now)
    }
    :dip(depth) => {
      taken = state.dip(key, depth)
      left = state.vat.levels()
      state.news.announce("{dyer} dips {key.1}, and takes {taken} dye. {left}", by: dyer)
      "It comes up green, with {taken} dye.\n{views.banner(state, key, ink, now)}"
    }
    :hang => "You hang it on the line. It will be blue in {time_left(state.hang(key, now), now)}."
  }
}
