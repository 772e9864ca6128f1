// Whose drop is sketched, when the pointer and the keyboard are on different balloons.
import test_tabs { BrowserTab, css, wait }
import ./helpers { crew_names, open_quietly, square_on_map }

with test_tabs

// The square that the map's sketch sends each balloon to.
fn sketched(tab: BrowserTab) -> List<Text> {
  if tab.count(css("#map .ghost-of")) == 0 { return [] }
  crew_names(tab).map(name => square_on_map(tab, ".ghost-of.{name}"))
}

fn tab_to(tab: BrowserTab, name: Str) {
  for _ in 0..20 {
    if tab.is_focused(css(".basket.{name}")) { return }
    tab.press("tab")
  }

  panic("Tab never reaches {name}")
}

// The middle of E3 is at (490, 290).
test "a balloon that drifts under a resting pointer leaves the keyboard's sketch alone" {
  tab = open_quietly("/?flight=2")
  tab.point_at(css("#map"), 490.0, 290.0)
  tab_to(tab, "ruby")
  tab.press("enter")
  wait(2s)
  expect square_on_map(tab, ".balloon.sol") == "E3" and sketched(tab) == ["C3", "E4"]
  tab.point_at(css("#map"), 493.0, 291.0)
  expect sketched(tab) == ["B4", "D3"]
}
