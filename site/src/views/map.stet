// The valley from above.
import ../aim
import ../crew { crew }
import ../game
import ../rules/fleet { Balloon, max_bags }
import ../rules/valley { Wind }
import ../scene/projection { on_map, picture_height, picture_width, pose_over, whole }
import ../scene/scene { Figure, at_rest }
import ./art { Emblem, bearing }
import ./confetti { Confetti }
import ./countryside { Countryside }

pub view MapView() {
  <svg
    id="map"
    class="picture"
    viewBox="0 0 {picture_width} {picture_height}"
    role="img"
    aria-label="Map of the valley, with columns A to F from the west and rows 1 to 5 from the south"
  >
    <Countryside title={game.puzzle.title}/>
    for id, balloon in game.flight.now() key id { <Field id={id} balloon={balloon}/> }
    for id in 0..game.flight.now().size {
      <polyline class="track {crew(id).style}" points={track_points(id)}/>
    }
    if game.preview is some(move) {
      for to in at_rest(move.after).figures { <Ghost from={game.scene.figures[to.id]} to={to}/> }
    }

    // The lowest is drawn first, so that the others pass over it.
    for figure in game.scene.figures.sorted_by(it => it.pose.up) { <Canopy figure={figure}/> }
    for figure in game.scene.figures { <Pointer figure={figure}/> }
  </svg>
}

// Each balloon's line is set off a little, so that two along one way can both be seen.
const track_shifts = [-2, 3, -7, 8]

// The line ends wherever the balloon has got to, which may be partway through a move.
fn track_points(id: Int) -> Text {
  passed = game.flight.track(id)[..game.moves_shown].map(square => pose_over(square))
  points = (passed + [game.scene.figures[id].pose]).map(pose => on_map(pose))
  points.map(it => "{it.x + track_shifts[id]},{it.y - track_shifts[id]}").join(" ")
}

view Field(id: Int, balloon: Balloon) {
  live is_reached = on_map(game.scene.figures[id].pose) == on_map(pose_over(balloon.field))

  <g
    class="field {crew(id).style}"
    class.reached={@is_reached}
    transform={on_map(pose_over(balloon.field)).translation()}
  >
    <rect x="-45" y="-45" width="90" height="90" rx="7"/>
    <circle r="29"/>
    <g transform="scale(1.7)"><Emblem id={id}/></g>
  </g>
}

// A higher balloon is nearer the eye, so it's larger.
fn size(figure: Figure) -> F64 { 0.85 + 0.08 * F64(figure.pose.up) / F64(whole) }

fn placement(figure: Figure) -> Text {
  "{figure.map_nudge.translation()} scale({size(figure).to_fixed(3)})"
}

view Canopy(figure: Figure) {
  live shadow_offset = 4 + 3 * figure.pose.up / whole

  <g
    class="balloon {crew(figure.id).style}"
    transform={on_map(figure.pose).translation()}
    role="presentation"
    on.click={game.drop(figure.id)}
    on.pointerenter={aim.pointer_enter(figure.id, event)}
    on.pointermove={aim.pointer_move(figure.id, event)}
    on.pointerleave={aim.pointer_leave(figure.id, event)}
  >
    <g transform={placement(figure)}>
      if game.has_arrived { <Confetti/> }
      <circle class="shadow" cx={@shadow_offset} cy={@shadow_offset} r="23"/>
      <circle class="silk" r="26"/>
      <circle class="gores" r="13" pathLength="16"/>
      <circle class="rim" r="26"/>
      <circle class="crown" r="13"/>
      <g transform="scale(0.95)"><Emblem id={figure.id}/></g>
    </g>
  </g>
}

// Whether this balloon's arrow would land on another's emblem. It's 34 out from the middle.
fn is_arrow_blocked(figure: Figure, wind: Wind) -> Bool {
  reach = size(figure) * (if wind.eastward * wind.northward == 0 { 34.0 } else { 24.0 })
  from = figure.map_spot()
  game.scene.figures.any(other => {
    x = F64(from.x - other.map_spot().x) + reach * F64(wind.eastward)
    y = F64(from.y - other.map_spot().y) - reach * F64(wind.northward)
    x * x + y * y < 20.5 * 20.5
  })
}

// Points the way that the wind blows at a balloon's height. These are drawn over all the balloons,
// so that one which is partly hidden still shows its wind. One that's blocked is tucked inside its
// rim.
view Pointer(figure: Figure) {
  live wind = game.flight.winds[max_bags - figure.bags]
  live is_tucked = is_arrow_blocked(figure, @wind)

  if @wind != :calm {
    <g
      class={crew(figure.id).style}
      transform="{on_map(figure.pose).translation()} {placement(figure)}"
    >
      <path
        class="heading"
        class.tucked={@is_tucked}
        d={if @is_tucked { "M-8-14 0-24 8-14Z" } else { "M-10-28 0-41 10-28Q0-31-10-28Z" }}
        transform="rotate({bearing(@wind)})"
      />
    </g>
  }
}

// Where a balloon would be after the drop that's being considered.
view Ghost(from: Figure, to: Figure) {
  live start = on_map(from.pose)
  live end = on_map(to.pose)

  <g class="ghost-of {crew(to.id).style}" transform={@end.translation()}>
    <line
      x1={@start.x - @end.x + from.map_nudge.x}
      y1={@start.y - @end.y + from.map_nudge.y}
      x2={to.map_nudge.x}
      y2={to.map_nudge.y}
    />
    <g transform={to.map_nudge.translation()}><circle r="19"/><Emblem id={to.id}/></g>
  </g>
}
