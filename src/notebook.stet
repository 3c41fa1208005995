// The dyer's notebook, which works out how to bring a banner to its target.
must not panic

import ./cloth { Cloth, darkest, Shade, Square }
import ./grid { Area, Row, Spot }
import ./pictures { Picture }
import ./refusal { Refusal }

// One layer: scrape, paste, dip to a depth, and air.
pub data Round { scrape: Area, paste: Area, depth: Row }

// A square between rounds, when every layer so far has set.
data Mark { shade: Shade, is_pasted: Bool }

// What becomes of one square if a dyer follows these rounds.
spec fn followed(square: Square, at: Int, rounds: [Round]) -> Mark {
  last = rounds.last() else return Mark { shade: square.dye(), is_pasted: square.is_pasted }
  before = followed(square, at, rounds[..rounds.size - 1])
  is_pasted = last.paste.get(at) == true or (before.is_pasted and last.scrape.get(at) != true)
  takes_dye = at < last.depth * grid.width and not is_pasted and before.shade < darkest
  Mark { shade: if takes_dye { before.shade + 1 } else { before.shade }, is_pasted }
}

// A green layer is counted as if it had set, so a plan never rinses.
pub fn plan(banner: Cloth, target: Picture) -> List<Round> fails Refusal {
  // No plan needs a blue square to become lighter.
  claim if succeeds {
    every at, square in banner.squares { square.blue <= target[at] }
  }

  // There's a plan whenever no square has too much dye, and following it gives the target.
  claim succeeds == every at, square in banner.squares { square.dye() <= target[at] }
  claim if succeeds {
    every at, square in banner.squares { followed(square, at, result).shade == target[at] }
  }

  // It has the fewest dips possible, since some square needs a layer from every one.
  claim if succeeds and not result.is_empty() {
    any at, square in banner.squares { target[at] - square.dye() == result.size }
  }

  check_not_too_dark(banner, target)

  var rounds = List<Round>()
  var marks = grid.map(at => Mark {
    shade: banner.squares[at].dye(),
    is_pasted: banner.squares[at].is_pasted,
  })

  loop {
    invariant every at, square in banner.squares {
      marks[at] == followed(square, at, rounds)
        and marks[at].shade == min(square.dye() + rounds.size, target[at])
    }

    invariant rounds.is_empty()
      or any at, square in banner.squares { target[at] - square.dye() >= rounds.size }

    round = next_round(marks, target) else return rounds
    marks = after_round(marks, round)
    rounds.push(round)
  }
}

fn check_not_too_dark(banner: Cloth, target: Picture) {
  claim succeeds == every at, square in banner.squares { square.dye() <= target[at] }

  too_blue: Area = grid.map(at => banner.squares[at].blue > target[at])
  if too_blue.has(true) { fail Refusal.too_blue(too_blue) }

  too_green: Area = grid.map(at => banner.squares[at].dye() > target[at])
  if too_green.has(true) { fail Refusal.too_green(too_green) }
}

// Gives a layer to every square that's still too light. It dips no deeper than the highest of them,
// and pastes only what would otherwise get too dark.
fn next_round(marks: [Mark; grid.size], target: Picture) -> Round? {
  is_light: Area = grid.map(at => marks[at].shade < target[at])
  depth = grid.row_of(try is_light.find_last_where(it => it))
  Round {
    scrape: grid.map(at => is_light[at] and marks[at].is_pasted),
    paste: grid.map(at => not is_light[at] and would_darken(marks[at], at, depth)),
    depth,
  }
}

fn after_round(marks: [Mark; grid.size], round: Round) -> [Mark; grid.size] {
  grid.map(at => {
    var mark = marks[at]
    if round.scrape[at] { mark.is_pasted = false }
    if round.paste[at] { mark.is_pasted = true }
    if would_darken(mark, at, round.depth) { mark.shade += 1 }
    mark
  })
}

fn would_darken(mark: Mark, at: Spot, depth: Row) -> Bool {
  grid.row_of(at) <= depth and not mark.is_pasted and mark.shade < darkest
}

// ## Steps

pub type Step = scrape(Area) | paste(Area) | dip(Row) | hang

// The plan as the commands that are left to give.
pub fn steps(banner: Cloth, target: Picture) -> List<Step> {
  var found = List<Step>()
  if banner.stage is :dripping(_) { found.push(:hang) }
  for round in plan(banner, target) {
    if round.scrape.has(true) { found.push(:scrape(round.scrape)) }
    if round.paste.has(true) { found.push(:paste(round.paste)) }
    found.push(:dip(round.depth))
    found.push(:hang)
  }

  found
}
