// The commands that change the yard. Each edits a draft, which is discarded if it's refused.
import ./names { Name }
import ./protocol { Action }
import ./state { State }
import ./views

// Returns the reply. A dyer's action only ever names that dyer's own banners.
pub fn run(edit state: State, dyer: Name, action: Action) -> Text {
  match action {
    :new(title) => {
      state.start_banner(dyer, title)
      views.banner(state, (dyer, title))
    }
    :use(title) => {
      state.put_on_bench(dyer, title)
      views.banner(state, (dyer, title))
    }
    :discard(title) => {
      state.discard(dyer, title)
      "You throw away {title}."
    }
    :paste(area) => {
      key = state.bench_of(dyer)
      state.set_paste(key, area, true)
      views.banner(state, key)
    }
    :scrape(area) => {
      key = state.bench_of(dyer)
      state.set_paste(key, area, false)
      views.banner(state, key)
    }
  }
}
