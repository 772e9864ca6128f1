// The sentences that describe the game.
import ./crew { crew }
import ./rules/fleet { Balloon, outcome }

// What would come of this balloon's drop, or why it can't be made.
pub fn forecast(fleet: [Balloon], giver: Int) -> Text {
  match outcome(fleet, giver) {
    :caught(by) => "Drop to {crew(by).title}"
    :lost => "Drop overboard"
    :no_bags => "No bags left"
    :would_ground(catcher) => "Would ground {crew(catcher).title}"
  }
}

pub fn whereabouts(balloon: Balloon) -> Text {
  if balloon.is_over_field() { return "Over its field, {balloon.field.name()}" }
  "At {balloon.square.name()}, bound for {balloon.field.name()}"
}
