// Checks of what the page shows against the plain model.
import test_tabs { BrowserTab, css }
import ../helpers {
  has_price, layer_of, marks, notice, outlined_stacks, square_on_ground, square_on_map,
}
import ./model { Flyer, Model }

// The model learns its puzzle from what the page says at the start, as a player would.
pub fn read_model(tab: BrowserTab) -> Model {
  var fleet = List<Flyer>()
  for name in tab.texts(css(".basket .name")) {
    style = name.lower_ascii()
    words = tab.texts(css(".{style} .whereabouts"))[0]
    bags = tab.count(css(".basket.{style} .sandbag"))
    fleet.push(Flyer { name, square: words[3..5], bags, field: words[words.size - 2..] })
  }

  Model { winds: tab.texts(css(".wind")).reversed(), history: [fleet] }
}

pub fn expect_buttons(tab: BrowserTab, model: Model) {
  expect tab.is_disabled("Undo") == (model.history.size == 1 and model.restarted is none)
  expect tab.texts(css("#drops")) == ["{model.history.size - 1}"]
  expect has_price(tab) == model.has_price()
  if model.is_home() { return }
  expect marks(tab) == List.filled_by(model.now().size, id => model.mark(model.now(), id))
  for id, flyer in model.now() {
    basket = ".basket.{flyer.name.lower_ascii()}"
    expect tab.texts(css("{basket} .forecast")) == [model.forecast(id)]
    expect tab.is_disabled(css(basket)) == (model.after(id) is none)
    expect tab.count(css("{basket} .sandbag")) == flyer.bags
  }
}

const compass: List<Text> = [
  "north", "northeast", "east", "southeast", "south", "southwest", "west", "northwest",
]

pub fn expect_pictures(tab: BrowserTab, model: Model) {
  expect tab.count(css(".arrival")) == if model.is_home() { 1 } else { 0 }
  expect outlined_stacks(tab).sorted() == model.stacks()
  expect tab.count(css(".stack-outline")) == model.stacks().size
  expect tab.count(css(".stacked")) == tab.count(css(".stack-outline .glow path"))
  for id, flyer in model.now() {
    style = flyer.name.lower_ascii()
    expect square_on_map(tab, ".balloon.{style}") == flyer.square
    expect square_on_ground(tab, ".plumb.{style}") == flyer.square
    expect layer_of(tab, style) == flyer.bags.with_noun("bag", "bags")
    expect tab.count(css(".reached.{style}")) == if flyer.square == flyer.field { 1 } else { 0 }

    // The track passes through each square that the balloon has been over.
    points = tab.attribute(css(".track.{style}"), "points") else ""
    expect points.words().list().map(point => square_at(point))
      == model.history.map(fleet => fleet[id].square)

    if compass.find(model.winds[flyer.bags].replace("to ", "")) is some(turns) {
      expect tab.attribute(css(".{style} .wind-arrow"), "transform") == "rotate({45 * turns})"
    } else {
      expect tab.count(css(".{style} .wind-arrow")) == 0
    }
  }
}

// The square that a point of the map is in, such as "288,292".
fn square_at(point: Str) -> Text {
  [x, y] = point.split(',').list().filter_map(it => it.to_int()) else panic("that's no point")
  column = (x - 40) / 100
  "{"ABCDEF"[column..column + 1]}{5 - (y - 40) / 100}"
}

// Pointing at a button sketches just what pressing it would do.
pub fn expect_sketch(tab: BrowserTab, model: Model, giver: Int) {
  if model.is_home() or giver >= model.now().size { return }
  tab.hover(css(".basket.{model.now()[giver].name.lower_ascii()}"))
  fleet = model.after(giver) else []
  expect tab.count(css("#map .sketch")) == fleet.size
  for flyer in fleet {
    expect square_on_map(tab, ".sketch.{flyer.name.lower_ascii()}") == flyer.square
  }

  tab.hover(css("#drops"))
}

pub fn expect_hint(tab: BrowserTab, model: Model) {
  if model.hints == 0 {
    expect tab.count(css(".hinted, .notice button")) == 0
    return
  }

  message = notice(tab)
  par = model.drops_home(model.history[0]) else panic("the start has no way home")
  totals =
    List.filled_by(model.history.size, i => model.drops_home(model.history[i]).map(it => it + i))
  since_home = totals.reversed().find_where(it => it is not none) else 0
  since_par = totals.reversed().find(par) else 0
  if since_home > 0 {
    ago = since_home.with_noun("drop", "drops")
    expect message == "There's no way home from here. There was one {ago} ago."
  } else if model.hints > 1 {
    name = tab.texts(css(".hinted .name"))[0]
    next = model.after(model.now().find_where(it => it.name == name) else 9) else []
    away = ((model.drops_home(next) else 99) + 1).with_noun("drop", "drops")
    expect message == "Try a drop from {name}. Home is {away} away."
    expect model.drops_home(model.now()) == model.drops_home(next).map(it => it + 1)
  } else if since_par > 0 {
    ago = since_par.with_noun("drop", "drops")
    expect message == "Home is in reach, but par isn't. It was {ago} ago."
  } else {
    expect message == "Par is still in reach."
  }
}

pub fn expect_stars(tab: BrowserTab, model: Model) {
  expect tab.texts(css("#tour-stars")) == ["★ {model.most_stars} of 54"]
  if not model.is_home() { return }
  message = tab.texts(css(".arrival p"))[0]
  expect (tab.count(css(".arrival .earned")), message.ends_with(" A hint cost one star."))
    == model.arrival
}
