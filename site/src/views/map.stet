// The valley from above.
import ../crew { crew }
import ../game
import ../rules/fleet { Balloon, max_bags }
import ../rules/valley { Square, Wind }
import ../scene/projection { Point, on_map, picture_height, picture_width, pose_over, whole }
import ../scene/scene { Figure, at_rest }
import ./art { Emblem, bearing }
import ./confetti { Confetti }
import ./countryside { Countryside }
import ./pressable { Pressable }

pub view MapView() {
  <svg
    id="map"
    class="picture"
    viewBox="0 0 {picture_width} {picture_height}"
    role="img"
    aria-label="Map of the valley, with columns A to F from the west and rows 1 to 5 from the south"
  >
    <Countryside title={game.puzzle.title}/>
    for id, balloon in game.flight.now() key id { <Field id={id} balloon={balloon}/> }
    for id in 0..game.flight.now().size {
      <polyline class="track {crew(id).style}" points={track_points(id)}/>
    }
    if game.sketch is some(move) {
      for to in at_rest(move.after).figures {
        <SketchedPath from={game.scene.figures[to.id]} to={to}/>
      }
    }

    // The lowest is drawn first, so that the others pass over it.
    for figure in game.scene.figures.sorted_by(it => it.pose.up) { <Canopy figure={figure}/> }
    for figure in game.scene.figures { <WindArrow figure={figure}/> }
    if game.sketch is some(move) {
      for to in at_rest(move.after).figures { <SketchedBalloon to={to}/> }
    }
    for id, balloon in game.flight.now() key id { <Pennant id={id} field={balloon.field}/> }
  </svg>
}

// Each balloon's line is set off a little, so that two along one way can both be seen.
const track_shifts = [-2, 3, -7, 8]

// The line ends wherever the balloon has got to, which may be partway through a move.
fn track_points(id: Int) -> Text {
  passed = game.flight.track(id)[..game.moves_shown].map(square => pose_over(square))
  points = (passed + [game.scene.figures[id].pose]).map(pose => on_map(pose))
  points.map(it => "{it.x + track_shifts[id]},{it.y - track_shifts[id]}").join(" ")
}

view Field(id: Int, balloon: Balloon) {
  live is_reached = on_map(game.scene.figures[id].pose) == on_map(pose_over(balloon.field))

  <g
    class="field {crew(id).style}"
    class.reached={@is_reached}
    transform={on_map(pose_over(balloon.field)).translation()}
  >
    <rect x="-45" y="-45" width="90" height="90" rx="7"/>
    <circle r="29"/>
    <g transform="scale(1.7)"><Emblem id={id}/></g>
  </g>
}

// A field's emblem again, in its corner, where it shows whatever is over the middle.
view Pennant(id: Int, field: Square) {
  <g
    class="pennant {crew(id).style}"
    transform="{on_map(pose_over(field)).translation()} translate(37 -37)"
  >
    <rect x="-12" y="-12" width="24" height="24" rx="5"/>
    <Emblem id={id}/>
  </g>
}

// A higher balloon is nearer the eye, so it's larger.
fn size(figure: Figure) -> F64 { 0.85 + 0.08 * F64(figure.pose.up) / F64(whole) }

fn placement(figure: Figure) -> Text {
  "{figure.map_nudge.translation()} scale({size(figure).to_fixed(3)})"
}

view Canopy(figure: Figure) {
  live shadow_offset = 4 + 3 * figure.pose.up / whole

  <Pressable
    giver={figure.id}
    class="balloon {crew(figure.id).style}"
    transform={on_map(figure.pose).translation()}
  >
    <g transform={placement(figure)}>
      if game.has_arrived { <Confetti/> }
      <circle class="shadow" cx={@shadow_offset} cy={@shadow_offset} r="23"/>
      <circle class="silk" r="26"/>
      <circle class="gores" r="13" pathLength="16"/>
      <circle class="rim" r="26"/>
      <circle class="crown" r="13"/>
      <g transform="scale(0.95)"><Emblem id={figure.id}/></g>
    </g>
  </Pressable>
}

// Whether this balloon's arrow would land on another's emblem. It's 34 out from the middle.
fn is_arrow_blocked(figure: Figure, wind: Wind) -> Bool {
  reach = size(figure) * (if wind.eastward * wind.northward == 0 { 34.0 } else { 24.0 })
  from = figure.map_spot()
  game.scene.figures.any(other => {
    x = F64(from.x - other.map_spot().x) + reach * F64(wind.eastward)
    y = F64(from.y - other.map_spot().y) - reach * F64(wind.northward)
    x * x + y * y < 20.5 * 20.5
  })
}

// Points the way that the wind blows at a balloon's height. These are drawn over all the balloons,
// so that one which is partly hidden still shows its wind. One that's blocked is tucked inside its
// rim.
view WindArrow(figure: Figure) {
  live wind = game.flight.winds[max_bags - figure.bags]
  live is_tucked = is_arrow_blocked(figure, @wind)

  if @wind != :calm {
    <g
      class={crew(figure.id).style}
      transform="{on_map(figure.pose).translation()} {placement(figure)}"
    >
      <path
        class="wind-arrow"
        class.tucked={@is_tucked}
        d={if @is_tucked { "M-8-14 0-24 8-14Z" } else { "M-10-28 0-41 10-28Q0-31-10-28Z" }}
        transform="rotate({bearing(@wind)})"
      />
    </g>
  }
}

// Whether there's a balloon now on the square where this one would end up.
fn is_taken(to: Figure) -> Bool {
  game.scene.figures.any(it => on_map(it.pose) == on_map(to.pose))
}

// The way that a balloon would go in the drop that's being considered. This is under the balloons,
// so on a square that's taken, it ends in a ring that's wide enough to show round one.
view SketchedPath(from: Figure, to: Figure) {
  live start = from.map_spot()
  live end = to.map_spot()

  <g class="sketch-path {crew(to.id).style}">
    <line x1={@start.x} y1={@start.y} x2={@end.x} y2={@end.y}/>
    if is_taken(to) { <circle class="disc" cx={@end.x} cy={@end.y} r="40"/> }
  </g>
}

// Where it would end up. This is over the balloons, so on a square that's taken, it stands aside.
view SketchedBalloon(to: Figure) {
  live is_aside = is_taken(to)
  live spot = if @is_aside { aside(to.map_nudge) } else { to.map_nudge }

  <g class="sketch {crew(to.id).style}" transform={on_map(to.pose).translation()}>
    <g transform={@spot.translation()}>
      <circle class="disc" r={if @is_aside { 14 } else { 19 }}/>
      <Emblem id={to.id}/>
    </g>
  </g>
}

// The corner of the square that a nudge is toward. The top right one is kept for a field's pennant.
fn aside(nudge: Point) -> Point {
  if nudge.x > 0 and nudge.y < 0 { return Point { x: 11, y: -44 } }
  Point { x: if nudge.x > 0 { 37 } else { -37 }, y: if nudge.y > 0 { 37 } else { -37 } }
}
