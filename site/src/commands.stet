// The keyboard's shortcuts. One list feeds both the keys and the help.
import widgets/shortcuts { Command, Keys }
import ./crew { crew }
import ./game

pub type Order = drop(giver: Int) | undo | restart | hint | tries | flights | help

const drop_keys: List<Keys> = ["1", "2", "3", "4"]

pub live commands = List.filled_by(game.flight.now().size, id => drop_command(id)) + [
  Command { id: Order.undo, label: "Undo", keys: "u" },
  Command { id: Order.restart, label: "Restart", keys: "r" },
  Command { id: Order.hint, label: "Hint", keys: "h" },
  Command { id: Order.tries, label: "Chart of tries", keys: "t" },
  Command { id: Order.flights, label: "Choose a flight", keys: "f" },
  Command { id: Order.help, label: "Show this help", keys: "?" },
]

fn drop_command(id: Int) -> Command<Order> {
  Command { id: Order.drop(id), label: "Drop from {crew(id).title}", keys: drop_keys[id] }
}
