// The page: a heading, the two pictures and the controls.
import icons { Icon }
import site
import widgets/dialog
import widgets/shortcuts
import widgets/tooltips
import ./aim
import ./attempt { Attempt }
import ./commands
import ./game
import ./progress
import ./rules/logbook { Logbook }
import ./rules/notation { read_tries }
import ./rules/puzzle { max_stars }
import ./rules/tour { tour }
import ./rules/tries { Tries }
import ./sound
import ./views/arrival { Arrival }
import ./views/baskets { Baskets }
import ./views/chart { TriesChart }
import ./views/heading { Heading }
import ./views/help { Help }
import ./views/map { MapView }
import ./views/notice { Notice }
import ./views/picker { Picker }
import ./views/side { SideView }

const config = site.Config { base: "./" }

// Handlers record a result by way of the attempt that earned it, and save nothing on the side.
claim never uses Logbook.record except [Attempt.enter_in]
claim never uses Storage.set except [progress.record, progress.keep_tries, sound.toggle]

// A flight is only helped by a hint, or by reading back that it was.
claim never uses Tries.note_help except [Attempt.ask_for_hint, read_tries]

// Tries are only forgotten once the player has said yes.
claim before Attempt.forget_tries() { dialog.confirm returned true }

type OpenPanel = tries | flights | help

var panel: OpenPanel? = none
var listener = shortcuts.Listener()

fn hear_key(event: KeyEvent) {
  // A key that's held down would otherwise empty a basket.
  if event.repeat { return }
  order = @listener.press(event, commands.commands) else return
  match order {
    :drop(giver) => game.drop(giver)
    :undo => game.undo()
    :restart => game.restart()
    :hint => game.ask_for_hint()
    :tries => @panel = :tries
    :flights => @panel = :flights
    :help => @panel = :help
  }
}

view Page() {
  <div class="page" on.keydown={hear_key(event)} on.pointermove={aim.follow_pointer(event)}>
    <Masthead/>
    <main>
      <Heading on.show_tries={@panel = :tries}/>
      <div class="pictures at-{game.puzzle.light.name}">
        <div class="frame"><MapView/></div>
        <div class="frame"><SideView/></div>
      </div>
      <div class="controls">
        <Notice/>
        if game.has_arrived { <Arrival/> } else { <Baskets/> }
      </div>
    </main>
    if @panel == :tries { <TriesChart on.close={@panel = none}/> }
    if @panel == :flights { <Picker on.close={@panel = none}/> }
    if @panel == :help { <Help on.close={@panel = none}/> }
    <dialog.ConfirmDialog/>
    <tooltips.Tooltips/>
  </div>
}

view Masthead() {
  <header>
    <img src="icon.svg" alt=""/>
    <h1>"Sandbags Between Balloons"</h1>
    <span id="tour-stars" class="wide-only">
      "★ {progress.logbook.tour_stars()} of {tour.size * max_stars}"
    </span>
    <button class="ghost" on.click={@panel = :flights}><Icon name={icons.map}/>"Flights"</button>
    <button class="ghost" aria-label="How to play" on.click={@panel = :help}>
      <Icon name={icons.circle_help}/><span class="wide-only">"How to play"</span>
    </button>
    <button
      class="ghost icon"
      aria-label="Sound"
      aria-pressed={sound.is_on}
      data-tip="Turn the sound on or off"
      on.click={sound.toggle()}
    >
      <Icon name={if sound.is_on { icons.volume_2 } else { icons.volume_x }}/>
    </button>
  </header>
}
