import ./samples { noon }

// ## What earlier builds saved

test "banners that were finished with no number keep their order, behind any that's finished now" {
  var state = State()
  state.enroll("ann", "key")
  for title in ["a", "b", "c", "d", "e"] {
    state.start_banner("ann", title)
    _ = state.dip(("ann", title), 1)
    _ = state.hang(("ann", title), noon - 1h)
  }

  state.catch_up(noon)
  for (title, finished_at) in [("a", noon), ("b", noon + 1h), ("c", noon), ("d", noon - 1s)] {
    state.banners.put(("ann", title), Banner { ..state.banner(("ann", title)), finished_at })
  }

  state.finish(("ann", "e"), noon)
  expect state.latest_finished(6).map(((key, _)) => copy key.1) == ["e", "b", "c", "a", "d"]
}
