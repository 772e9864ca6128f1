// An address that has been shared goes on giving the same puzzle. These pins are what players
// were first given, so if one of these fails, mend the code and leave the pin alone.
import codec
import sha256
import test_tabs { BrowserTab, css, open_tab }
import time { Date }
import ./helpers { open_quietly }
import ../rules/puzzle { Puzzle }
import ../trip { Trip }

// The title, the winds from the lowest up, each balloon's start, bags and field, and the par.
fn summary(puzzle: Puzzle) -> Text {
  winds = puzzle.winds.map(wind => Text(wind.name)).join(" ")
  fleet = puzzle.start.map(it => "{it.square.name()} {it.bags} {it.field.name()}").join(", ")
  "{puzzle.title}: {winds}; {fleet}; par {puzzle.par}"
}

// The same, as the page shows it.
fn summary_on_page(tab: BrowserTab) -> Text {
  title = tab.texts(css("h2"))[0].replace(" {tab.texts(css("h2 small"))[0]}", "")
  winds = tab.texts(css(".wind")).map(wind => wind.replace("to ", "")).join(" ")
  var fleet = List<Text>()
  for i, whereabouts in tab.texts(css(".whereabouts")) {
    bags = tab.count(css(".basket:nth-child({i + 1}) .sandbag"))
    fleet.push(whereabouts.replace("At ", "").replace(", bound for ", " {bags} "))
  }

  "{title}: {winds}; {fleet.join(", ")}; par {tab.texts(css("#par"))[0]}"
}

fn fingerprint(trips: [Trip]) -> Text {
  codec.hex(sha256.sha256(trips.map(trip => summary(trip.puzzle())).join("\n"))[..8])
}

fn days_from(year: Int, count: Int, apart: Int) -> List<Trip> {
  first = Date.of(year, 1, 1) else panic("there's no year {year}")
  List.filled_by(count, i => Trip.daily(first.plus_days(i * apart) else panic("that's too late")))
}

const pinned: List<(Text, Text)> = [
  ("flight=1", "First Light: south west south east north; C3 2 D4, C3 3 C1; par 2"),
  (
    "flight=18",
    "Last Light: north southeast southwest west east; D3 2 F1, D5 3 E1, B2 1 F2, B3 2 B1; par 9",
  ),
  (
    "wild=1",
    "Wild Sky 1: west southeast southwest south northwest; E3 3 A5, B3 4 B1, C3 3 C1; par 6",
  ),
  (
    "wild=99999",
    "Wild Sky 99999: south northeast southeast calm north; B4 3 F3, B3 2 F1, C2 3 E4; par 6",
  ),
  (
    "day=2027-01-08",
    "Winds of 2027-01-08: north calm southeast south west; D4 4 E1, C2 3 C1, B3 2 F2; par 7",
  ),
  (
    "day=2028-02-29",
    "Winds of 2028-02-29: northeast calm southeast south north; E3 4 F3, E4 2 F2, B3 2 F1; par 5",
  ),
  (
    "day=0000-01-01",
    "Winds of 0000-01-01: east calm northwest north south; B3 4 A4, B4 3 B5, C2 2 A3; par 7",
  ),
  (
    "day=9999-12-31",
    "Winds of 9999-12-31: north northeast southeast south northwest; C3 4 F1, C4 3 F3, E2 2 D3; par 6",
  ),
]

test "an address shows the puzzle that it always has, on either side of the date line"
    with test_tabs {
  (query, puzzle) = pinned[each(0..pinned.size)]
  tab = open_quietly("/?{query}", time_zone: each("Pacific/Kiritimati", "Pacific/Honolulu"))
  expect summary_on_page(tab) == puzzle and tab.address() == "/?{query}"
}

// The logbook goes by titles, so changing one would also lose everyone's result for it.
test "the tour's flights are the ones that they've always been" {
  expect fingerprint(List.filled_by(18, i => Trip.tour(i + 1))) == "4dbaaa92c01d1a93"
}

test "wild flights from the whole range are the ones that they've always been" {
  set_time_limit(120s)
  expect fingerprint(List.filled_by(200, i => Trip.wild(1 + 500 * i))) == "985fda6340597c8c"
}

test "every day of 2027, and one in each century, has the flight that it always had" {
  set_time_limit(120s)
  expect fingerprint(days_from(2027, 365, 1)) == "cd28d37a11c58cb5"
  expect fingerprint(days_from(0, 100, 36_500)) == "5b4ea5d71eb6edde"
}

test "a link that has been shared goes on giving the same puzzle" with test_tabs {
  tab = open_tab("/?wild=1")
  expect tab.texts(css(".whereabouts"))
    == ["At E3, bound for A5", "At B3, bound for B1", "At C3, bound for C1"]
  expect tab.texts(css("#par")) == ["6"]
}
