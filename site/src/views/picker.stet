// The list of flights to choose from, with the stars that each has earned.
import ../game
import ../progress
import ../rules/puzzle { Light }
import ../rules/tour { tour }
import ../trip { Trip }
import ./art { Stars }
import ./panel { Panel }

pub view Picker(on.close) {
  <Panel title="Flights" on.close={on.close()}>
    for light in Light.all {
      <section class="at-{light.name}">
        <h3>{light.name}</h3>
        <div class="tickets">
          for i, puzzle in tour key i {
            if puzzle.light != light { continue }
            <Ticket trip={Trip.tour(i + 1)} on.choose={on.close()}>
              <span class="numeral">"{i + 1}"</span>
              <strong>{puzzle.title}</strong>
              <Stars count={progress.logbook.stars(puzzle)}/>
            </Ticket>
          }
        </div>
      </section>
    }
  </Panel>
}

view Ticket(trip: Trip, children: view(), on.choose) {
  <button
    class="plain ticket"
    aria-current={if trip == game.trip { "true" }}
    on.click={
      game.choose(trip)
      on.choose()
    }
  >
    children()
  </button>
}
