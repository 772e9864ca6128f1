// Which puzzle is being flown. It's kept in the address, so that links and Back both work.
import router
import ./rules/puzzle { Puzzle }
import ./rules/tour { tour }

// The tour's flights are numbered from 1.
pub type Trip = tour(number: Int)

pub fn Trip.puzzle(self) -> Puzzle {
  match self {
    :tour(number) => tour[number - 1]
  }
}

pub fn Trip.label(self) -> Text {
  match self {
    :tour(number) => "Flight {number} of {tour.size}"
  }
}

pub fn Trip.address(self) -> Href {
  match self {
    :tour(number) => "?flight={number}"
  }
}

pub fn Trip.next(self) -> Trip? {
  match self {
    :tour(number) => if number < tour.size { Trip.tour(number + 1) } else { none }
  }
}

pub fn trip_in_address() -> Trip? {
  number = try router.query("flight")?.to_int()
  if 1 <= number <= tour.size { Trip.tour(number) } else { none }
}
