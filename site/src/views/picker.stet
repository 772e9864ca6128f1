// The list of flights to choose from, with the stars that each has earned.
import icons { Icon }
import ../address
import ../game
import ../progress
import ../rules/puzzle { Light }
import ../rules/tour { tour }
import ../trip { Trip, random_trip, todays_trip }
import ./art { Stars }
import ./panel { Panel }

pub view Picker(on.close) {
  fn pick(trip: Trip) {
    address.go_to(trip)
    on.close()
  }

  <Panel title="Flights" on.close={on.close()}>
    <div class="beyond">
      <button on.click={pick(todays_trip())}><Icon name={icons.calendar}/>"Today's flight"</button>
      <button on.click={pick(random_trip())}><Icon name={icons.dices}/>"A wild flight"</button>
    </div>
    for light in Light.all {
      <section class="at-{light.name}">
        <h3>{light.name}</h3>
        <div class="tickets">
          for i, puzzle in tour key i {
            if puzzle.light != light { continue }
            <button
              class="plain ticket"
              aria-current={if game.trip == :tour(i + 1) { "true" }}
              on.click={pick(:tour(i + 1))}
            >
              <span class="numeral">"{i + 1}"</span>
              <strong>{puzzle.title}</strong>
              <Stars count={progress.logbook.stars(puzzle)}/>
            </button>
          }
        </div>
      </section>
    }
  </Panel>
}
