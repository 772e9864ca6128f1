// The valley from the south, where the balloons' heights can be seen.
import ../crew { crew }
import ../game
import ../scene/motion { Move }
import ../scene/projection { in_side_view, on_ground, picture_height, picture_width, pose_over }
import ../scene/scene { FallingBag, Figure, at_rest }
import ../words
import ./art { Emblem, Sandbag, basket_y, crest_y, envelope, leaning }
import ./confetti { Confetti }
import ./pressable { Pressable }
import ./sky { Sky, plot_outline }
import ./stacks { Stacks }

pub view SideView() {
  <svg
    id="side"
    class="picture"
    viewBox="0 0 {picture_width} {picture_height}"
    role="img"
    aria-label="Side view. {words.winds(game.flight.winds)}{words.stacks(game.flight.now(), game.stacks)}"
  >
    <Sky winds={game.flight.winds}/>
    for id, balloon in game.flight.now() key id {
      <g
        class="field {crew(id).style}"
        transform={on_ground(pose_over(balloon.field)).translation()}
      >
        <path d={plot_outline}/>

        // The middle of the plot is left for the foot of a plumb line.
        <g transform="translate(24 0) scale(1 0.7)"><Emblem id={id}/></g>
      </g>
    }
    for figure in game.scene.figures { <PlumbLine figure={figure}/> }
    <Stacks/>
    if game.sketch is some(move) { <Sketch move={move}/> }

    // They're drawn from right to left, so that none is covered from both sides.
    for figure in game.scene.figures.sorted_by(it => -it.envelope_x()) { <Aloft figure={figure}/> }

    // The crests go over all the envelopes, so that no emblem is hidden.
    for figure in game.scene.figures { <Crest figure={figure}/> }
    if game.scene.bag is some(bag) { <Falling bag={bag}/> }
  </svg>
}

// Ties a balloon to the square that it's over.
view PlumbLine(figure: Figure) {
  live foot = on_ground(figure.pose)

  <g class="plumb {crew(figure.id).style}" transform={@foot.translation()}>
    <line y2={in_side_view(figure.pose).y - @foot.y}/>
    <ellipse rx="13" ry="5"/>
  </g>
}

// Where each bag hangs on the basket.
const hook_y = 35
const hooks = [-12, 12, -22, 22]

view Aloft(figure: Figure) {
  <Pressable
    giver={figure.id}
    class="balloon {crew(figure.id).style}"
    transform={in_side_view(figure.pose).translation()}
  >
    if game.has_arrived { <Confetti/> }
    <g class="swaying" style.transform-origin="{figure.side_nudge}px {crest_y}px">
      <g transform={leaning(figure.side_nudge)}>
        <path class="ropes" d="M-7 18l1 10M7 18l-1 10"/>
        <path class="silk" d={envelope}/>
        <path class="gores" d={envelope} transform="scale(0.68 1)"/>
        <path class="stripe" d={envelope} transform="scale(0.3 1)"/>
        <path class="rim" d={envelope}/>
      </g>
      <rect class="wicker" x="-9" y={basket_y} width="18" height="13" rx="3"/>
      for bag in 0..figure.bags {
        <g transform="translate({hooks[bag]} {hook_y})"><Sandbag/></g>
      }
    </g>
  </Pressable>
}

// In a crowd, a stack's outline can be partly hidden, so its balloons' crests are ringed too.
view Crest(figure: Figure) {
  live is_stacked = game.stacks.has(game.flight.now()[figure.id].square)

  <Pressable
    giver={figure.id}
    class="insignia {crew(figure.id).style}"
    transform={in_side_view(figure.pose).translation()}
  >
    <g transform="translate({figure.side_nudge} {crest_y + figure.crest_nudge})">
      <circle class="crest" class.stacked={@is_stacked} r="12"/>
      <g transform="scale(0.85)"><Emblem id={figure.id}/></g>
    </g>
  </Pressable>
}

// The drop that's being considered: the bag's path, and where each balloon would end up.
view Sketch(move: Move) {
  if move.scene_at(0).bag is some(bag) {
    x = in_side_view(bag.from).x
    <line class="bag-path" x1={x} x2={x} y1={start_y(bag)} y2={landing_y(bag)}/>
  }
  for figure in at_rest(move.after).figures {
    <g class="sketch {crew(figure.id).style}" transform={in_side_view(figure.pose).translation()}>
      <path d={envelope} transform="translate({figure.side_nudge} 0) {swelling(figure)}"/>
    </g>
  }
}

// A sketch would be hidden by a balloon that's in its very place, so it swells about its middle.
fn swelling(sketched: Figure) -> Text {
  is_taken = game.scene.figures.any(it => it.pose == sketched.pose)
  if is_taken { "translate(0 -12) scale(1.35) translate(0 12)" } else { "" }
}

fn start_y(bag: FallingBag) -> Int { in_side_view(bag.from).y + hook_y }

fn landing_y(bag: FallingBag) -> Int {
  basket = bag.into else return on_ground(bag.from).y
  in_side_view(basket).y + hook_y
}

view Falling(bag: FallingBag) {
  live y = F64(start_y(bag)) + F64(landing_y(bag) - start_y(bag)) * bag.fallen

  <g class="falling" transform="translate({in_side_view(bag.from).x} {@y.round()})">
    if bag.fallen < 1.0 {
      <g transform="rotate({bag.fallen * 40.0}) scale(1.5)"><Sandbag/></g>
    } else {
      <ellipse
        class="dust"
        rx={10.0 + bag.dust * 28.0}
        ry={5.0 + bag.dust * 11.0}
        opacity={1.0 - bag.dust}
      />
    }
  </g>
}
