// The dyer's notebook, which works out how to bring a banner to its target.
must not panic

import ./cloth { Cloth, darkest, Shade, Square }
import ./grid { Area, Row, Spot }
import ./pictures { Picture }
import ./refusal { Refusal }

// One layer: scrape, paste, dip to a depth, and air.
pub data Round { scrape: Area, paste: Area, depth: Row }

// A square between rounds, when every layer so far has set.
pub data Mark { shade: Shade, is_pasted: Bool }

// What becomes of one square if a dyer follows these rounds.
spec fn followed(square: Square, at: Int, rounds: [Round]) -> Mark {
  last = rounds.last() else return Mark { shade: square.dye(), is_pasted: square.is_pasted }
  before = followed(square, at, rounds[..rounds.size - 1])
  is_pasted = last.paste.get(at) == true or (before.is_pasted and last.scrape.get(at) != true)
  takes_dye = at < last.depth * grid.width and not is_pasted and before.shade < darkest
  Mark { shade: if takes_dye { before.shade + 1 } else { before.shade }, is_pasted }
}

// A green or booked layer is counted as if it had set, so a plan never rinses or leaves the queue.
pub fn plan(banner: Cloth, target: Picture) -> List<Round> fails Refusal {
  // No plan needs a blue square to become lighter.
  claim if succeeds {
    every at, square in banner.squares { square.blue <= target[at] }
  }

  // There's a plan whenever no square has too much dye, and following it gives the target.
  claim succeeds == every at, square in banner.planned_squares() { square.dye() <= target[at] }
  claim if succeeds {
    every at, square in banner.planned_squares() {
      followed(square, at, result).shade == target[at]
    }
  }

  // Each round gives a layer to just the squares that are still too light.
  claim if succeeds {
    every done in 0..=result.size {
      every at, square in banner.planned_squares() {
        followed(square, at, result[..done]).shade == min(square.dye() + done, target[at])
      }
    }
  }

  // It has the fewest dips possible, since some square needs a layer from every one.
  claim if succeeds and not result.is_empty() {
    any at, square in banner.planned_squares() { target[at] - square.dye() == result.size }
  }

  check_not_too_dark(banner, target)

  var rounds = List<Round>()
  squares = banner.planned_squares()
  var marks = grid.map(at => Mark { shade: squares[at].dye(), is_pasted: squares[at].is_pasted })

  loop {
    invariant every at, square in banner.planned_squares() {
      marks[at] == followed(square, at, rounds)
        and marks[at].shade == min(square.dye() + rounds.size, target[at])
    }

    invariant rounds.is_empty()
      or any at, square in banner.planned_squares() { target[at] - square.dye() >= rounds.size }

    round = next_round(marks, target) else return rounds
    marks = after_round(marks, round)
    rounds.push(round)
  }
}

fn check_not_too_dark(banner: Cloth, target: Picture) {
  claim succeeds == every at, square in banner.planned_squares() { square.dye() <= target[at] }

  squares = banner.planned_squares()
  too_blue: Area = grid.map(at => squares[at].blue > target[at])
  if too_blue.has(true) { fail Refusal.too_blue(too_blue) }

  too_dark: Area = grid.map(at => squares[at].dye() > target[at])
  if not too_dark.has(true) { return }
  if banner.stage is :waiting(_) { fail Refusal.booked_too_dark(too_dark) }
  fail Refusal.too_green(too_dark)
}

// Gives a layer to every square that's still too light. It dips no deeper than the highest of them,
// and pastes only what would otherwise get too dark.
fn next_round(marks: [Mark; grid.size], target: Picture) -> Round? {
  is_light: Area = grid.map(at => marks[at].shade < target[at])
  depth = grid.row_of(try is_light.find_last_where(it => it))
  Round {
    scrape: grid.map(at => is_light[at] and marks[at].is_pasted),
    paste: grid.map(at => not is_light[at] and would_darken(marks[at], at, depth)),
    depth,
  }
}

fn after_round(marks: [Mark; grid.size], round: Round) -> [Mark; grid.size] {
  grid.map(at => {
    var mark = marks[at]
    if round.scrape[at] { mark.is_pasted = false }
    if round.paste[at] { mark.is_pasted = true }
    if would_darken(mark, at, round.depth) { mark.shade += 1 }
    mark
  })
}

fn would_darken(mark: Mark, at: Spot, depth: Row) -> Bool {
  grid.row_of(at) <= depth and not mark.is_pasted and mark.shade < darkest
}

// ## Steps

pub type Step = scrape(Area) | paste(Area) | dip(Row) | hang

pub spec fn mark_of(square: Square) -> Mark {
  Mark { shade: square.dye(), is_pasted: square.is_pasted }
}

// What a step does to one square.
pub spec fn after_step(mark: Mark, at: Int, step: Step) -> Mark {
  match step {
    :scrape(area) => Mark { ..mark, is_pasted: mark.is_pasted and area.get(at) != true }
    :paste(area) => Mark { ..mark, is_pasted: mark.is_pasted or area.get(at) == true }
    :dip(depth) if at < depth * grid.width and not mark.is_pasted and mark.shade < darkest => Mark {
      ..mark,
      shade: mark.shade + 1,
    }
    :dip(_) | :hang => mark
  }
}

pub spec fn after_steps(square: Square, at: Int, taken: [Step]) -> Mark {
  last = taken.last() else return mark_of(square)
  after_step(after_steps(square, at, taken[..taken.size - 1]), at, last)
}

pub spec fn drips_after(banner: Cloth, taken: [Step]) -> Bool {
  last = taken.last() else return banner.stage is :dripping(_)
  last is :dip(_)
}

// At each step, a dripping layer is hung and nothing else is, and a dip has something to dye.
pub spec fn is_workable(banner: Cloth, taken: [Step]) -> Bool {
  last = taken.last() else return true
  earlier = taken[..taken.size - 1]
  is_workable(banner, earlier)
    and (last is :hang) == drips_after(banner, earlier)
    and (last is not :dip(_) or any at, square in banner.planned_squares() {
      after_steps(square, at, taken).shade > after_steps(square, at, earlier).shade
    })
}

// The plan as the commands that are left to give.
pub fn steps(banner: Cloth, target: Picture) -> List<Step> fails Refusal {
  // There's a plan exactly when no square has too much dye, so no blue has to become lighter.
  claim succeeds == every at, square in banner.planned_squares() { square.dye() <= target[at] }

  // Its steps can be taken in turn, give the target, and leave no layer dripping.
  claim if succeeds {
    every done in 0..=result.size { is_workable(banner, result[..done]) }
  }

  claim if succeeds { not drips_after(banner, result) }

  claim if succeeds {
    every at, square in banner.planned_squares() {
      after_steps(square, at, result).shade == target[at]
    }
  }

  // No step on the way makes a square too dark.
  claim if succeeds {
    every done in 0..=result.size {
      every at, square in banner.planned_squares() {
        after_steps(square, at, result[..done]).shade <= target[at]
      }
    }
  }

  // Some square needs a layer from every dip.
  claim if succeeds {
    any at, square in banner.planned_squares() {
      target[at] - square.dye() == result.count(step => step is :dip(_))
    }
  }

  var found = List<Step>()
  if banner.stage is :dripping(_) { found.push(:hang) }
  rounds = plan(banner, target)
  for done, round in rounds {
    invariant is_workable(banner, found) and not drips_after(banner, found)
    invariant found.count(step => step is :dip(_)) == done
    invariant every at, square in banner.planned_squares() {
      after_steps(square, at, found) == followed(square, at, rounds[..done])
    }

    spec earlier = found
    if round.scrape.has(true) { found.push(:scrape(round.scrape)) }
    prove is_workable(banner, found) and not drips_after(banner, found)
    prove every at, square in banner.planned_squares() {
      after_steps(square, at, found)
        == after_step(after_steps(square, at, earlier), at, :scrape(round.scrape))
    }

    spec scraped = found
    if round.paste.has(true) { found.push(:paste(round.paste)) }
    prove is_workable(banner, found) and not drips_after(banner, found)
    prove every at, square in banner.planned_squares() {
      after_steps(square, at, found)
        == after_step(after_steps(square, at, scraped), at, :paste(round.paste))
    }

    spec pasted = found
    found.push(:dip(round.depth))
    prove every at, square in banner.planned_squares() {
      after_steps(square, at, found) == followed(square, at, rounds[..done + 1])
    }

    prove any at, square in banner.planned_squares() {
      after_steps(square, at, found).shade > after_steps(square, at, pasted).shade
    }

    prove is_workable(banner, found)
    found.push(:hang)
  }

  prove every done in 0..=found.size { is_workable(banner, found[..done]) } by {
    start_is_workable(banner, found, done)
  }

  prove every done in 0..=found.size {
    every at, square in banner.planned_squares() {
      after_steps(square, at, found[..done]).shade <= after_steps(square, at, found).shade
    }
  } by {
    steps_never_lighten(banner, found, done)
  }

  found
}

proof fn start_is_workable(banner: Cloth, taken: [Step], done: Int) {
  require is_workable(banner, taken), 0 <= done <= taken.size
  claim is_workable(banner, taken[..done])

  if done < taken.size { start_is_workable(banner, taken[..taken.size - 1], done) }
}

proof fn steps_never_lighten(banner: Cloth, taken: [Step], done: Int) {
  require 0 <= done <= taken.size
  claim every at, square in banner.planned_squares() {
    after_steps(square, at, taken[..done]).shade <= after_steps(square, at, taken).shade
  }

  if done < taken.size { steps_never_lighten(banner, taken[..taken.size - 1], done) }
}
