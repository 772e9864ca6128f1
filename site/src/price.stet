// Hint's price, which a click or a tap can only pay once there has been time to see it.
import ./session

pub live is_showing = session.attempt.is_hint_priced()

// A double click is over sooner than this, so it can't pay a price that its first half showed.
const time_to_see = 500ms

var is_seen = false

task wait_to_be_seen {
  restart on @is_showing

  @is_seen = false
  if not @is_showing { return }
  await sleep(time_to_see)
  @is_seen = true
}

// Whether a press of Hint would now pay a price that the player may not have seen. It catches up
// first, since a Forget that this tab slept through brings the price back.
pub fn would_surprise() -> Bool {
  session.catch_up()
  @is_showing and not @is_seen
}
