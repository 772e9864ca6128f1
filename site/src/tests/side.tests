// What the side view draws.
import test_tabs { css, open_tab, wait }
import ./helpers { fly, layer_of, open_quietly, outlined_stacks, position, square_on_ground }

with test_tabs

test "each layer is labeled with its bags and its wind, from the ground up" {
  tab = open_tab("/")
  expect tab.texts(css(".load")) == ["4 bags", "3 bags", "2 bags", "1 bag", "0 bags"]
  expect tab.texts(css(".wind")) == ["to south", "to west", "to south", "to east", "to north"]
  expect tab.name_of(css("#side")).contains("4 bags, to south; 3 bags, to west; 2 bags, to south")
  expect tab.attribute(css(".height-1 .needle"), "transform") == "rotate(270)"
  expect tab.attribute(css(".height-4 .needle"), "transform") == "rotate(0)"
}

test "a balloon hangs in the layer for its bags, straight above its square" {
  tab = open_tab("/")
  expect layer_of(tab, "ruby") == "2 bags" and layer_of(tab, "sol") == "3 bags"
  fly(tab, "ruby")
  expect layer_of(tab, "ruby") == "1 bag" and layer_of(tab, "sol") == "4 bags"
  expect tab.count(css("#side .ruby .sandbag")) == 1 and tab.count(css("#side .sol .sandbag")) == 4
  expect square_on_ground(tab, ".plumb.ruby") == "D3"
    and square_on_ground(tab, ".plumb.sol") == "C2"
  expect position(tab, "#side .balloon.ruby").0 == position(tab, ".plumb.ruby").0
  expect square_on_ground(tab, ".field.ruby") == "D4"
    and square_on_ground(tab, ".field.sol") == "C1"
}

test "a plumb line reaches up to its balloon, from ground that's named as the map is" {
  tab = open_tab("/")
  expect tab.attribute(css(".plumb.ruby line"), "y2") == "-280"
  expect tab.texts(css(`#side .name[x="162"]`)) == ["A"]
  expect tab.texts(css(`#side .name[y="510"]`)) == ["3"]
}

test "a true stack is outlined while the fleet rests, with no pointing" {
  tab = open_quietly("/?flight=7")
  expect outlined_stacks(tab) == ["D3: ruby sol luna"]
  expect tab.name_of(css("#side")).ends_with("Stacked over D3: Ruby, Sol, Luna.")
  tab.press("3")
  wait(500ms)
  expect tab.count(css(".stack-outline, .stack-name")) == 0
}

test "balloons that are a row apart, or only level, aren't outlined as a stack" {
  tab = open_quietly("/?flight=18")
  expect tab.count(css(".stack-outline, .stack-name")) == 0
  fly(tab, "sol ruby nova")
  expect outlined_stacks(tab) == ["A2: ruby sol luna"]
  fly(tab, "sol")
  expect tab.count(css(".stack-outline, .stack-name")) == 0
}

test "two stacks are outlined apart from each other" {
  tab = open_quietly("/?flight=17")
  fly(tab, "ruby ruby luna ruby ruby sol nova")
  expect outlined_stacks(tab) == ["F4: ruby nova", "D1: sol luna"]
  expect tab.texts(css(".second .stack-name")) == ["D1"]
}

test "the key to the stacks keeps clear of the picture's edges, and of the ground's labels" {
  (width, height) = each((320, 568), (1280, 800))
  tab = open_quietly("/?flight=17")
  tab.resize(width, height)
  fly(tab, "ruby ruby luna ruby ruby sol nova")
  picture = tab.bounding_box(css("#side"))
  margin = picture.width / 50.0
  labels = tab.bounding_boxes(css("#side .name"))
  parts = tab.bounding_boxes(css("#side .title, .outlined rect"))
  expect parts.size == 3
  for part in parts {
    expect part.x >= picture.x + margin
    expect part.y + part.height <= picture.y + picture.height - margin
    expect not labels.any(label => label.overlaps(part))
  }
}
