// Proves that a dyer who types a plan's steps ends up with its target, whatever the rest of the
// yard does meanwhile. Nothing calls this code.
import ./actions
import ./attempts { attempt }
import ./banner { Banner }
import ./names { Name }
import ./notebook { after_steps, drips_after, mark_of, Step }
import ./protocol { Action }
import ./state { State }

// Something that happens in the yard. In place of an action of their own, the dyer who has the plan
// types its next step. If that's a dip and the action is `queue`, they book the dip and its `hang`.
pub type Event = tick(now: Moment) | command(by: Name, action: Action, now: Moment)

// The banner on the bench is what the notebook expects `start` to be after these steps.
spec fn is_on_course(state: State, dyer: Name, start: Banner, taken: [Step]) -> Bool {
  state.bench_banner(dyer) is some(banner)
    and banner.target == start.target
    and (banner.cloth.stage is :dripping(_)) == drips_after(start.cloth, taken)
    and every at, square in start.cloth.planned_squares() {
      mark_of(banner.cloth.planned_squares()[at]) == after_steps(square, at, taken)
    }
}

pub fn a_typed_plan_gives_its_target(
  edit state: State,
  dyer: Name,
  events: [Event],
) -> ProofOnly<Bool> fails nothing {
  claim result

  start = state.banner(state.bench_of(dyer)) catch _ { return proof_only(true) }
  plan = start.steps_left() catch _ { return proof_only(true) }
  var done: Size = 0
  for event in events {
    invariant done <= plan.size and is_on_course(state, dyer, start, plan[..done])

    match event {
      :tick(now) => state.catch_up(now)
      :command(by, action, now) if by != dyer => _ = attempt(edit state, by, action, now)
      :command(_, action, now) => {
        step = plan.get(done) else continue
        if action is :queue(_) and step is :dip(depth) {
          prove done + 2 <= plan.size and notebook.is_workable(start.cloth, plan[..done + 2])
          prove plan[done + 1] is :hang
          if attempt(edit state, dyer, :queue(depth), now) { done += 2 }
        } else if attempt(edit state, dyer, :step(step), now) {
          done += 1
        }
      }
    }
  }

  // The banner isn't left dripping, and once it's dry, its blue is exactly the target.
  spec is_on_target = state.bench_banner(dyer) is some(banner)
    and start.target is some(target)
    and match banner.cloth.stage {
      :dripping(_) => false
      :waiting(_) | :airing(_) => every at, square in banner.cloth.planned_squares() {
        square.dye() == target[at]
      }
      :dry => every at, square in banner.cloth.squares { square.blue == target[at] }
    }

  // Until then, only a layer on the line, the queue or a vat that needs tending can hold up a step.
  spec can_go_on = done < plan.size
    and (actions.is_ready_for(state, dyer, plan[done])
      or state.bench_banner(dyer)?.cloth.stage is some(:airing(_))
      or not state.nobody_waits()
      or not state.vat.is_in_good_order())

  prove if done < plan.size { notebook.is_workable(start.cloth, plan[..done + 1]) }
  proof_only(if done == plan.size { is_on_target } else { can_go_on })
}
