// The chart of this flight's tries, from which any drop can be chosen.
import extra/tree_view
import extra/viewers/trees
import widgets/dialog
import ../crew { crew }
import ../game
import ../rules/chart { Chart, chart_of }
import ../rules/fleet { max_balloons }
import ../rules/notation { read_givers, write_givers }
import ../rules/solver { Route }
import ./art { Emblem }
import ./mark { MarkTag }
import ./panel { Panel }

// A row's measurements in pixels, which the style sheet takes from here.
const row_height = 36
const step = 18         // How far a drop is set in from the last, unless it has to be squeezed.
const seal_radius = 13  // The ring round an emblem is 2 less, to leave room for its stroke.

pub view TriesChart(on.close) {
  live chart = chart_of(game.tries, game.marks)
  live longest_run = @chart.keys().map(givers => givers.size).max() else 0
  live outline = outline_of(@chart)
  live tree = tree_view.tree(
    @outline,
    selected: id_of(game.flight.givers),
    selects_branches: true,
    on.select: choose(value),
  )

  fn choose(id: Str) {
    game.choose_try(read_givers(id))
    on.close()
  }

  action ask_to_forget() {
    skip if running

    is_sure = await dialog.confirm(
      "Forget these tries?",
      detail: "Only the present run is kept, and what hints showed is forgotten. Your results and your other flights stay.",
      accept: "Forget",
      is_destructive: true,
    )
    if is_sure { game.forget_tries() }
  }

  <Panel title="Tries" on.close={on.close()}>
    if @chart.is_empty() {
      <p class="empty">"There are no tries yet. Each drop that you make will show here."</p>
      if game.tries.is_helped {
        <p>"Hint has named a drop, and that can be forgotten too."</p>
      }
    } else {
      <p class="muted">"Choose a drop, and fly on from there."</p>
      <tree_view.Rows
        tree={@tree}
        label="Tries, from the start"
        class="chart"
        style.--drop-height="{row_height}px"
        style.--step="{step}px"
        style.--seal-radius="{seal_radius}px"
        style.--longest-run="{@longest_run}"
        autofocus
      >
        view row(it) {
          <tree_view.TreeRow tree={@tree} row={it} class="line">
            <Drop chart={@chart} givers={read_givers(it.id)} is_open={it.is_open == true}/>
          </tree_view.TreeRow>
        }
      </tree_view.Rows>
    }
    if not game.tries.is_empty() {
      <footer>
        if not game.are_tries_saved { <p class="danger">"This browser couldn't save these."</p> }
        <button on.click={ask_to_forget()}>"Forget these tries"</button>
      </footer>
    }
  </Panel>
}

// A row's id is the run that ends with its drop. The start has no row.
fn id_of(givers: [Int]) -> Text? {
  if givers.is_empty() { none } else { write_givers(givers) }
}

fn outline_of(chart: Chart) -> trees.Tree {
  trees.from_records(
    chart.keys().sorted(),
    givers => trees.Item {
      id: write_givers(givers),
      label: crew(givers[givers.size - 1]).title,
      starts_open: true,
    },
    givers => id_of(givers[..givers.size - 1]),
  )
}

// Where the line that leads to a drop at this depth runs down.
fn line_x(depth: Int) -> Int { step * depth }

view Drop(chart: Chart, givers: Route, is_open: Bool) {
  live giver = givers[givers.size - 1]
  live run = game.flight.givers
  live is_present = @run.starts_with(givers)

  <span class="drop {crew(@giver).style}" class.present={@is_present}>
    <svg
      class="indent"
      style.--depth="{givers.size}"
      height={row_height}
      viewBox="0 0 {line_x(givers.size)} {row_height}"
      preserveAspectRatio="none"
      aria-hidden="true"
    >
      <path class="lines" d={lines(givers, is_open, it => chart.has(it))}/>
      <path class="lines run" d={lines(givers, is_open, it => @run.starts_with(it))}/>
    </svg>
    <svg
      class="seal"
      viewBox="{-seal_radius} {-seal_radius} {2 * seal_radius} {2 * seal_radius}"
      aria-hidden="true"
    >
      <circle r={seal_radius - 2}/>
      <g transform="scale(0.72)"><Emblem id={@giver}/></g>
    </svg>
    <span class="words">
      <span class="name">"{crew(@giver).title} "</span>
      if chart.get(givers) is some(some(mark)) { <MarkTag mark={mark}/> }
      if @run == givers {
        <span class="here">" You're here"</span>
      } else if @is_present {
        <span class="sr-only">" In this run"</span>
      }
    </span>
  </span>
}

// This row's piece of the lines that join each of the shown drops to the one before it.
fn lines(givers: [Int], is_open: Bool, is_shown: fn([Int]) -> Bool) -> Text {
  var path = ""
  for depth, giver in givers {
    for later in giver + 1..max_balloons {
      if is_shown(givers[..depth] + [later]) { path.add("M{line_x(depth)} 0V{row_height}") }
    }
  }

  middle = row_height / 2
  bend = 6
  if is_shown(givers) {
    path.add("M{line_x(givers.size - 1)} 0V{middle - bend}q0 {bend} {bend} {bend}h{step - bend}")
  }

  for next in 0..max_balloons {
    if is_open and is_shown(givers + [next]) {
      path.add("M{line_x(givers.size)} {middle}V{row_height}")
    }
  }

  path
}
