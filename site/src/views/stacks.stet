// The side view's outlines of true stacks, since balloons that are a row apart can look stacked
// too.
import ../crew { crew }
import ../game
import ../rules/valley { Square }
import ../scene/projection { horizon, in_side_view }
import ./art { envelope, leaning }

pub view Stacks() {
  for place, square in game.stacks key square.name() {
    <g class="outlined" class.second={place > 0}>
      <Outline square={square}/>
      <Name square={square} place={place}/>
    </g>
  }
  if not game.stacks.is_empty() {
    <text class="title" x="15" y={horizon + 55}>
      if game.stacks.size == 1 { "Stack" } else { "Stacks" }
    </text>
  }
}

// One outline goes round all of a stack's balloons, and joins them. A near miss has none.
view Outline(square: Square) {
  live members = game.scene.figures.filter(it => game.flight.now()[it.id].square == square)
  live spots = @members.map(it => in_side_view(it.pose))

  <g class="stack-outline" data-square={square.name()}>
    for coat in Coat.all {
      <g class={coat.style}>
        <polyline points={@spots.map(it => "{it.x},{it.y}").join(" ")}/>
        for figure in @members {
          <g class={crew(figure.id).style} transform={in_side_view(figure.pose).translation()}>
            <path d={envelope} transform={leaning(figure.side_nudge)}/>
          </g>
        }
      </g>
    }
  </g>
}

// The outline is painted twice, so that it has an edge against any sky.
table Coat | style: Literal {
  edge     | "edge"
  glow     | "glow"
}

// The key to the outlines, in the corner of the ground.
view Name(square: Square, place: Int) {
  <g transform="translate({36 + 46 * place} {horizon + 88})">
    <rect x="-21" y="-15" width="42" height="30" rx="9"/>
    <text class="stack-name">{square.name()}</text>
  </g>
}
