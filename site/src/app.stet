// The page: a heading, the two pictures and the controls.
import icons { Icon }
import site
import ./game
import ./progress
import ./rules/puzzle { max_stars }
import ./rules/tour { tour }
import ./views/arrival { Arrival }
import ./views/baskets { Baskets }
import ./views/heading { Heading }
import ./views/map { MapView }
import ./views/notice { Notice }
import ./views/picker { Picker }
import ./views/side { SideView }

const config = site.Config { base: "./" }

var is_picking = false

view Page() {
  <div class="page">
    <Masthead/>
    <main>
      <Heading/>
      <div class="pictures at-{game.puzzle.light.name}">
        <MapView/>
        <SideView/>
      </div>
      <div class="controls">
        <Notice/>
        if game.has_arrived { <Arrival/> } else { <Baskets/> }
      </div>
    </main>
    if @is_picking { <Picker on.close={@is_picking = false}/> }
  </div>
}

view Masthead() {
  <header>
    <img src="icon.svg" alt=""/>
    <h1>"Sandbags Between Balloons"</h1>
    <span id="tour-stars" class="wide-only">
      "★ {progress.logbook.tour_stars()} of {tour.size * max_stars}"
    </span>
    <button class="ghost" on.click={@is_picking = true}><Icon name={icons.map}/>"Flights"</button>
  </header>
}
