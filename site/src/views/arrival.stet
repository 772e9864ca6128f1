// Takes the place of the controls once the fleet is home.
import icons { Icon }
import ../address
import ../game
import ../progress
import ../rules/puzzle { stars, stars_earned }
import ../trip { random_trip }
import ./art { Stars }

pub view Arrival() {
  live drops = game.flight.drops()
  live par = game.puzzle.par
  live best = progress.logbook.fewest_drops(game.puzzle) else @drops
  live earned = stars_earned(@drops, @par, game.is_result_helped)

  <section class="arrival" aria-label="Result">
    <Stars count={@earned}/>
    <hgroup>
      <h3>"Home in {@drops.with_noun("drop", "drops")}"</h3>
      <p>
        if @drops == @par { "It can't be done in fewer." } else { "It can be done in {@par}." }
        if @best < @drops { " Your best is {@best}." }
        if @earned < stars(@drops, @par) { " A hint cost one star." }
      </p>
    </hgroup>
    <div class="row">
      <button on.click={game.restart()}>"Fly it again"</button>
      if game.trip.next() is some(next) {
        <a class="button primary" href={next.address()} autofocus>
          "Next flight"<Icon name={icons.arrow_right}/>
        </a>
      } else {
        <button class="primary" autofocus on.click={address.go_to(random_trip())}>
          "A wild flight"<Icon name={icons.dices}/>
        </button>
      }
    </div>
  </section>
}
