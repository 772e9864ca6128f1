// The tour: puzzles that bring in one idea at a time, from dawn to dusk. Each par is checked
// against the solver in tour.tests.
import ./fleet { Bags, Balloon }
import ./puzzle { Puzzle }
import ./valley { square_named }

// A balloon that starts over one square, and is bound for another.
pub fn bound(from: Str, bags: Bags, to: Str) -> Balloon {
  Balloon { square: square_named(from), bags, field: square_named(to) }
}

pub const tour: List<Puzzle> = [
  Puzzle {
    title: "First Light",
    note: "Ruby is right above Sol. Have Ruby drop a bag, and watch the two part ways.",
    light: :dawn,
    winds: [:south, :west, :south, :east, :north],
    start: [bound("C3", 2, "D4"), bound("C3", 3, "C1")],
    par: 2,
  },
  Puzzle {
    title: "Taking Turns",
    note: "Every move is a drop, and everyone drifts. With nobody below, the bag is gone for good.",
    light: :dawn,
    winds: [:north, :west, :south, :west, :east],
    start: [bound("D4", 4, "B5"), bound("E2", 4, "C1")],
    par: 3,
  },
  Puzzle {
    title: "Rendezvous",
    note: "The only way down is to catch a bag. Meet over one square first.",
    light: :dawn,
    winds: [:north, :west, :east, :south, :north],
    start: [bound("B2", 3, "D1"), bound("E1", 4, "D3")],
    par: 3,
  },
  Puzzle {
    title: "Against the Mountains",
    note: "No wind can blow a balloon out of the valley, so its edge is a place to wait.",
    light: :dawn,
    winds: [:east, :west, :south, :west, :north],
    start: [bound("E1", 4, "B1"), bound("F4", 4, "C4")],
    par: 4,
  },
  Puzzle {
    title: "Crossed Paths",
    note: "Work backward. Which wind could bring each balloon in on the last move?",
    light: :dawn,
    winds: [:east, :south, :north, :west, :calm],
    start: [bound("D2", 4, "C3"), bound("B4", 4, "E3")],
    par: 4,
  },
  Puzzle {
    title: "Still Air",
    note: "A balloon in a calm layer stays where it is while the others fly on.",
    light: :dawn,
    winds: [:east, :west, :south, :calm, :north],
    start: [bound("C3", 3, "B3"), bound("B4", 3, "B5")],
    par: 5,
  },
  Puzzle {
    title: "Three Deep",
    note: "With two balloons below, it's the higher one that catches the bag.",
    light: :noon,
    winds: [:west, :north, :calm, :south, :east],
    start: [bound("D3", 2, "F2"), bound("D3", 3, "B4"), bound("D3", 4, "A3")],
    par: 3,
  },
  Puzzle {
    title: "Slantwise",
    note: "Some winds blow from corner to corner.",
    light: :noon,
    winds: [:west, :south, :northwest, :calm, :southwest],
    start: [bound("E4", 4, "A3"), bound("E2", 4, "B2")],
    par: 5,
  },
  Puzzle {
    title: "Pass It On",
    note: "A bag that's been caught can be dropped again.",
    light: :noon,
    winds: [:north, :south, :west, :east, :calm],
    start: [bound("D4", 3, "C1"), bound("B2", 2, "C2"), bound("A3", 4, "A5")],
    par: 4,
  },
  Puzzle {
    title: "Market Day",
    note: "Everyone is headed east, and they all have to get there together.",
    light: :noon,
    winds: [:calm, :east, :south, :southeast, :northeast],
    start: [bound("A1", 3, "D1"), bound("B3", 2, "F4"), bound("A2", 4, "D2")],
    par: 5,
  },
  Puzzle {
    title: "The Long Meadow",
    note: "A long way to go takes a long stay in one layer. Let the others do the dropping.",
    light: :noon,
    winds: [:south, :north, :east, :calm, :west],
    start: [bound("B3", 3, "D3"), bound("E4", 4, "E2"), bound("A3", 3, "F4")],
    par: 6,
  },
  Puzzle {
    title: "Hay Harvest",
    note: "A slanting wind slides a balloon along the mountains.",
    light: :noon,
    winds: [:calm, :east, :northeast, :south, :northwest],
    start: [bound("B1", 2, "F3"), bound("C4", 3, "F4"), bound("C3", 3, "A5")],
    par: 6,
  },
  Puzzle {
    title: "Nova Joins",
    note: "Four balloons, and only seven bags among them.",
    light: :dusk,
    winds: [:east, :south, :north, :calm, :west],
    start: [bound("E1", 1, "A1"), bound("B3", 2, "A3"), bound("B1", 2, "C3"), bound("B2", 2, "A4")],
    par: 5,
  },
  Puzzle {
    title: "Swallows",
    note: "The lowest wind can only be reached with a full basket.",
    light: :dusk,
    winds: [:southwest, :northwest, :northeast, :calm, :south],
    start: [bound("C1", 3, "B4"), bound("E4", 4, "C5"), bound("C4", 2, "D3")],
    par: 7,
  },
  Puzzle {
    title: "Lamplighters",
    note: "Watch who is passing beneath whom.",
    light: :dusk,
    winds: [:west, :east, :northeast, :calm, :northwest],
    start: [bound("B1", 3, "E2"), bound("F2", 3, "F4"), bound("F2", 2, "E3"), bound("D2", 1, "A5")],
    par: 6,
  },
  Puzzle {
    title: "The Evening Post",
    note: "Sometimes the way home begins by flying away from it.",
    light: :dusk,
    winds: [:north, :south, :southwest, :calm, :northeast],
    start: [bound("D5", 3, "B2"), bound("C4", 4, "E5"), bound("D5", 2, "A2")],
    par: 8,
  },
  Puzzle {
    title: "Barn Dance",
    note: "Change partners, and change again.",
    light: :dusk,
    winds: [:west, :north, :east, :south, :calm],
    start: [bound("D4", 4, "B4"), bound("D4", 1, "D2"), bound("B2", 2, "A5"), bound("C5", 2, "D3")],
    par: 8,
  },
  Puzzle {
    title: "Last Light",
    note: "Nine drops from eight bags, and no calm air to hide in.",
    light: :dusk,
    winds: [:north, :southeast, :southwest, :west, :east],
    start: [bound("D3", 2, "F1"), bound("D5", 3, "E1"), bound("B2", 1, "F2"), bound("B3", 2, "B1")],
    par: 9,
  },
]
