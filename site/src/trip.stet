// Which puzzle is being flown. It's kept in the address, so that links and Back both work.
import router
import time { Date }
import ./rules/logbook { Logbook }
import ./rules/puzzle { Puzzle, has_true_par }
import ./rules/tour { tour }
import ./rules/wild { wild_puzzle }

// The tour's flights and the wild ones are both numbered from 1.
pub type Trip = tour(number: Int) | daily(date: Date) | wild(number: Int)

const wild_flights = 99_999

// This keeps the daily flights' seeds clear of the wild ones'.
const daily_seeds = 1_000_000

const daily_note = "Everyone gets this same sky for the day."
const wild_note = "A made-up sky. Send its address to a friend, and they'll get the same one."

pub fn Trip.puzzle(self) -> Puzzle {
  claim if self is :tour(number) { result == tour[number - 1] } else { has_true_par(result) }

  match self {
    :tour(number) => tour[number - 1]
    :daily(date) => wild_puzzle(daily_seeds + date.day_number(), "Winds of {date}", daily_note)
    :wild(number) => wild_puzzle(number, "Wild Sky {number}", wild_note)
  }
}

pub fn Trip.label(self) -> Text {
  match self {
    :tour(number) => "Flight {number} of {tour.size}"
    :daily(_) => "Daily flight"
    :wild(_) => "Wild flight"
  }
}

pub fn Trip.address(self) -> Href {
  match self {
    :tour(number) => "?flight={number}"
    :daily(date) => "?day={date}"
    :wild(number) => "?wild={number}"
  }
}

// The tour's next flight, if there is one.
pub fn Trip.next(self) -> Trip? {
  if self is :tour(number) and number < tour.size { Trip.tour(number + 1) } else { none }
}

// The day turns over at the player's own midnight.
pub fn todays_trip() -> Trip {
  :daily(time.date(Clock.now() + 1m * Window.utc_offset_minutes()))
}

pub fn random_trip() -> Trip { :wild(1 + Random.below(wild_flights)) }

pub fn trip_in_address() -> Trip? {
  if number_in_address("flight", tour.size) is some(number) { return Trip.tour(number) }
  if number_in_address("wild", wild_flights) is some(number) { return Trip.wild(number) }
  Trip.daily(try Date.parse(try router.query("day")))
}

// An address that names no puzzle opens the tour where the player left off.
pub fn requested_trip(logbook: Logbook) -> Trip {
  trip_in_address() else Trip.tour((logbook.first_unflown() else 0) + 1)
}

// Whether the address asks for a flight, and names none.
pub fn is_address_mistyped() -> Bool {
  trip_in_address() is none
    and ["flight", "wild", "day"].any(name => router.query(name) is not none)
}

fn number_in_address(name: Str, highest: Int) -> Int? {
  number = try router.query(name)?.to_int()
  if 1 <= number <= highest { number } else { none }
}
