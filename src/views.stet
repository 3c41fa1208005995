// The commands that only look.
import ./cloth { Stage }
import ./drawing { Panel }
import ./motion { Motion }
import ./names { Name }
import ./pictures { Pattern }
import ./protocol { View }
import ./state { Banner, BannerKey, full_title, State }
import ./vat { Vat }
import ./wording { time_left }

pub fn show(state: State, dyer: Name, view: View, now: Moment) -> Text {
  match view {
    :bench => "{banner(state, state.bench_of(dyer), now)}\n{drawing.legend}"
    :banner(owner, title) => banner(state, (owner, title), now)
    :banners(owner) => list_banners(state, owner else dyer, now)
    :patterns => drawing.draw(Pattern.all.map(it => Panel.of_picture(it.name, it.picture())))
    :plan => describe_plan(state.banner(state.bench_of(dyer)))
    :who => {
      names = state.dyers_at_work(now).sorted()
      if names.is_empty() { "Nobody is at work." } else { "At work: {names.join(", ")}" }
    }
    :vat => {
      gauges = describe_vat(state.vat, now)
      if state.motion is some(open) { "{gauges}\n{describe_motion(open, now)}" } else { gauges }
    }
  }
}

pub fn banner(state: State, key: BannerKey, now: Moment) -> Text {
  Banner { cloth, target } = state.banner(key)
  var panels: List<Panel> = [Panel { caption: full_title(key), squares: cloth.squares }]
  if target is some(picture) { panels.push(Panel.of_picture("target", picture)) }
  "{drawing.draw(panels)}\nIt's {describe_stage(cloth.stage, now)}."
}

fn list_banners(state: State, owner: Name, now: Moment) -> Text {
  lines = state.banners_of(owner)
    .map(((key, banner)) => { "{key.1}: {describe_stage(banner.cloth.stage, now)}" })

  if lines.is_empty() { "No banners." } else { lines.join("\n") }
}

fn describe_plan(banner: Banner) -> Text {
  steps = banner.steps_left()
  if steps.is_empty() {
    return if banner.cloth.stage is :dry {
      "It matches its target."
    } else {
      "It only needs to air."
    }
  }

  dips = steps.count(step => step is :dip(_))
  lines = steps.map(step => "  {protocol.write_step(step)}").join("\n")
  "The notebook proposes {dips.with_noun("dip", "dips")}. Wait for the blue after each hang.\n{lines}"
}

fn describe_stage(stage: Stage, now: Moment) -> Text {
  match stage {
    :dry => "dry"
    :dripping(time) => "green, and needs to hang for {time}"
    :airing(until) => "on the line, blue in {time_left(until, now)}"
  }
}

fn describe_vat(shared_vat: Vat, now: Moment) -> Text {
  condition: Text = if shared_vat.resting_until is some(until) {
    "The vat is resting under its lid. It opens in {time_left(until, now)}."
  } else if shared_vat.air >= vat.spoiling_air {
    "The vat has turned blue with air, and won't dye until it has rested."
  } else {
    "The vat is {vat_color(shared_vat.air)}. A layer dipped now sets in {shared_vat.airing_time()}."
  }

  """
    {condition}
    dye {drawing.gauge(shared_vat.dye, vat.capacity)} {shared_vat.dye} of {vat.capacity}
    air {drawing.gauge(shared_vat.air, vat.spoiling_air)} {shared_vat.air}, and it spoils at {vat.spoiling_air}
    """
}

table vat_color(air: vat.Air) -> Str {
  0..=14  => "clear yellow, with a coppery bloom"
  15..=39 => "olive green"
  else    => "murky, with streaks of blue"
}

fn describe_motion(open: Motion, now: Moment) -> Text {
  tally = "{open.count(:yes)} yes, {open.count(:no)} no"
  "Vote to {open.chore.name} the vat: {tally}, closing in {time_left(open.closes, now)}."
}
