// The puzzle's name and note, the count of drops, and the tools.
import icons { Icon }
import ../game
import ../price

pub view Heading(on.show_tries) {
  <header>
    <hgroup>
      <h2>{game.puzzle.title}" "<small>{game.trip.label()}</small></h2>
      <p>{game.puzzle.note}</p>
    </hgroup>
    <dl class="score">
      <div>
        <dt>"Drops"</dt>
        <dd id="drops" class.over={game.flight.drops() > game.puzzle.par}>
          "{game.flight.drops()}"
        </dd>
      </div>
      <div><dt>"Par"</dt><dd id="par">"{game.puzzle.par}"</dd></div>
    </dl>
    <div class="tools">
      <button disabled={not game.can_undo} on.click={game.undo()}>
        <Icon name={icons.undo_2}/><span class="label">"Undo"</span>
      </button>
      <button disabled={game.flight.drops() == 0} on.click={game.restart()}>
        <Icon name={icons.rotate_ccw}/><span class="label">"Restart"</span>
      </button>
      <button
        class="hint"
        aria-label={if price.is_showing { "Hint, costs a star" }}
        disabled={game.flight.status() == :home}
        on.click={press_hint(event)}
      >
        <Icon name={icons.lightbulb}/><span class="label">"Hint"</span>
        if price.is_showing { <span class="price">"−★"</span> }
      </button>
      <button on.click={on.show_tries()}>
        <Icon name={icons.git_branch}/><span class="label">"Tries"</span>
      </button>
    </div>
  </header>
}

// Enter and Space send a click too, but with a count of 0.
fn press_hint(event: PointerEvent) {
  if event.click_count == 0 { game.ask_for_hint() } else { game.click_or_tap_hint() }
}
