// The commands that only look.
import ./drawing
import ./names { Name }
import ./protocol { View }
import ./state { BannerKey, full_title, State }

pub fn show(state: State, dyer: Name, view: View) -> Text {
  match view {
    :bench => "{banner(state, state.bench_of(dyer))}\n{drawing.legend}"
    :banner(owner, title) => banner(state, (owner, title))
    :banners(owner) => {
      titles = state.titles_of(owner else dyer)
      if titles.is_empty() { "No banners." } else { titles.join("\n") }
    }
  }
}

pub fn banner(state: State, key: BannerKey) -> Text {
  "{full_title(key)}\n{drawing.draw(state.banner(key).cloth.squares)}"
}
