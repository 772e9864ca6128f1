// The game's controls: one button for each balloon, which says what its drop would do.
import ../aim
import ../crew { crew }
import ../game
import ../rules/fleet { Balloon, max_bags }
import ../words
import ./art { Emblem, Sandbag }
import ./mark { MarkTag }

pub view Baskets() {
  <div class="baskets">
    for id, balloon in game.flight.now() key id { <Basket id={id} balloon={balloon}/> }
  </div>
}

// The button is never `disabled`, since that would throw the focus off it with its last bag. It
// has Pressable's handlers again, since that's an SVG group and a view can't change its tag.
view Basket(id: Int, balloon: Balloon) {
  <button
    class="plain basket {crew(id).style}"
    class.hinted={game.hinted_giver == id}
    aria-disabled={not game.flight.can_drop(id)}
    on.click={game.drop(id)}
    on.pointerenter={aim.pointer_enter(id, event)}
    on.pointermove={aim.pointer_move(id, event)}
    on.pointerleave={aim.pointer_leave(id, event)}
    on.focus={aim.focus(id)}
    on.blur={aim.release(id)}
  >
    <svg class="seal" viewBox="-16 -16 32 32" aria-hidden="true"><Emblem id={id}/></svg>
    <span class="name">{crew(id).title}</span>
    <svg
      class="bags"
      viewBox="-7 -8 56 16"
      role="img"
      aria-label={balloon.bags.with_noun("bag", "bags")}
    >
      for hook in 0..max_bags {
        <g transform="translate({hook * 14} 0)">
          if hook < balloon.bags { <Sandbag/> } else { <circle class="hook" cy="1" r="2"/> }
        </g>
      }
    </svg>
    <span class="whereabouts">{words.whereabouts(balloon)}</span>
    <span class="plate">
      <span class="forecast">{words.forecast(game.flight.now(), id)}</span>
      if game.marks.for_drop(game.flight.now(), id) is some(mark) {
        <MarkTag class="band" mark={mark}/>
      }
    </span>
  </button>
}
