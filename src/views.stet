// The commands that only look.
import ./banner { Banner }
import ./drawing { Ink, Panel }
import ./motion { Motion }
import ./names { Name }
import ./patterns { Pattern }
import ./protocol { View }
import ./state { BannerKey, full_title, State }
import ./vat { Vat }
import ./wording { ready_to_finish, time_left, under_the_lid }

const gallery_size = 6
const max_names_listed = 1_000

pub fn show(state: State, dyer: Name, view: View, now: Moment) -> Text {
  ink = state.ink_of(dyer)
  match view {
    :bench => "{banner(state, state.bench_of(dyer), ink, now)}\n{drawing.legend(ink)}"
    :banner(owner, title) => banner(state, (owner, title), ink, now)
    :banners(owner) => list_banners(state, owner else dyer, now)
    :patterns => drawing.draw(Pattern.all.map(it => Panel.of_picture(it.name, it.picture())), ink)
    :plan => describe_plan(state.banner(state.bench_of(dyer)))
    :gallery => gallery(state, ink)
    :queue => list_queue(state)
    :who => list_at_work(state, now)
    :vat => {
      gauges = describe_vat(state.vat, now)
      if state.motion is some(open) { "{gauges}\n{describe_motion(open, now)}" } else { gauges }
    }
  }
}

pub fn banner(state: State, key: BannerKey, ink: Ink, now: Moment) -> Text {
  shown = state.banner(key)
  var panels: List<Panel> = [Panel { caption: full_title(key), squares: shown.cloth.squares }]
  if shown.target is some(picture) { panels.push(Panel.of_picture("target", picture)) }
  "{drawing.draw(panels, ink)}\nIt's {status(state, key, shown, now)}."
}

fn gallery(state: State, ink: Ink) -> Text {
  panels = state.latest_finished(gallery_size).map(((key, banner)) => {
    Panel { caption: full_title(key), squares: banner.cloth.squares }
  })

  if panels.is_empty() { "The gallery is empty." } else { drawing.draw(panels, ink) }
}

fn list_banners(state: State, owner: Name, now: Moment) -> Text {
  lines =
    state.banners_of(owner).map(((key, banner)) => "{key.1}: {status(state, key, banner, now)}")
  if lines.is_empty() { "No banners." } else { lines.join("\n") }
}

fn list_at_work(state: State, now: Moment) -> Text {
  (names, others) = state.latest_at_work(max_names_listed, now)
  if names.is_empty() { return "Nobody is at work." }
  listed = "At work: {names.sorted().join(", ")}"
  if others > 0 { "{listed}, and {others.with_commas()} more" } else { listed }
}

fn list_queue(state: State) -> Text {
  holdup = state.holdup() else return "Nobody is waiting."
  var lines = ""
  for ahead, key in state.queue() {
    (depth, dye) = state.booked_dip(key)
    lines.add("{ahead + 1}. {full_title(key)}, depth {depth}, {dye} dye\n")
  }

  "{lines}{holdup.line}"
}

fn describe_plan(banner: Banner) -> Text {
  steps = banner.steps_left()
  if steps.is_empty() {
    return match banner.cloth.stage {
      :dry => ready_to_finish
      :dripping(_) | :airing(_) => "It only needs to air."
      :waiting(_) => "It only needs its turn."
    }
  }

  dips = steps.count(step => step is :dip(_))
  lines = steps.map(step => "  {protocol.write_step(step)}").join("\n")
  "The notebook proposes {dips.with_noun("dip", "dips")}. Wait for the blue after each hang.\n{lines}"
}

fn status(state: State, key: BannerKey, banner: Banner, now: Moment) -> Text {
  if banner.finished_at is not none { return "in the gallery" }
  match banner.cloth.stage {
    :dry => "dry"
    :dripping(time) => "green, and needs to hang for {time}"
    :airing(until) => "on the line, blue in {time_left(until, now)}"
    :waiting(_) => "waiting for the vat, in place {state.place_of(key)}"
  }
}

fn describe_vat(shared_vat: Vat, now: Moment) -> Text {
  condition: Text = if shared_vat.resting_until is some(until) {
    "{under_the_lid} It opens in {time_left(until, now)}."
  } else if shared_vat.air >= vat.spoiling_air {
    "The vat has turned blue with air, and won't dye until it has rested."
  } else {
    "The vat is {vat_color(shared_vat.air)}. A layer dipped now sets in {shared_vat.airing_time()}."
  }

  """
    {condition}
    dye {drawing.gauge(shared_vat.dye, vat.capacity)} {shared_vat.dye} of {vat.capacity}
    air {drawing.gauge(shared_vat.air, vat.spoiling_air)} {shared_vat.air}, and it spoils at {vat.spoiling_air}
    """
}

table vat_color(air: vat.Air) -> Str {
  0..=14  => "clear yellow, with a coppery bloom"
  15..=39 => "olive green"
  else    => "murky, with streaks of blue"
}

fn describe_motion(open: Motion, now: Moment) -> Text {
  tally = "{open.count(:yes)} yes, {open.count(:no)} no"
  "Vote to {open.chore.name} the vat: {tally}, closing in {time_left(open.closes, now)}."
}
