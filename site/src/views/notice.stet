// The line under the pictures, which tells what has just happened or gives a hint.
import ../address
import ../game
import ../words

pub view Notice() {
  live is_urgent =
    address.was_mistyped or game.hint is not none or game.flight.status() == :stranded

  <div class="notice" class.urgent={@is_urgent}>
    <p role="status">
      if address.was_mistyped {
        "That address isn't a flight, so here's the tour."
      } else if game.hint is some(hint) {
        {words.hint(hint, game.flight.drops())}
      } else {
        {words.news(game.flight)}
      }
    </p>
    if game.hint?.way_back() is some(keep) {
      <button class="small" on.click={game.go_back_to(keep)}>"Go back there"</button>
    }
  </div>
}
