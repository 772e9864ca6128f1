// The page: a heading, the two pictures and the controls.
import icons { Icon }
import ./game
import ./views/arrival { Arrival }
import ./views/baskets { Baskets }
import ./views/map { MapView }
import ./views/notice { Notice }
import ./views/side { SideView }

view Page() {
  <main>
    <header>
      <hgroup>
        <h2>{game.puzzle.title}</h2>
        <p>{game.puzzle.note}</p>
      </hgroup>
      <dl class="score">
        <div><dt>"Drops"</dt><dd id="drops">"{game.flight.drops()}"</dd></div>
        <div><dt>"Par"</dt><dd id="par">"{game.puzzle.par}"</dd></div>
      </dl>
      <button disabled={game.flight.drops() == 0} on.click={game.undo()}>
        <Icon name={icons.undo_2}/>"Undo"
      </button>
      <button disabled={game.flight.drops() == 0} on.click={game.restart()}>
        <Icon name={icons.rotate_ccw}/>"Restart"
      </button>
      <button disabled={game.flight.status() == :home} on.click={game.ask_for_hint()}>
        <Icon name={icons.lightbulb}/>"Hint"
      </button>
    </header>
    <div class="pictures at-{game.puzzle.light.name}">
      <MapView/>
      <SideView/>
    </div>
    <Notice/>
    if game.has_arrived { <Arrival/> } else { <Baskets/> }
  </main>
}
