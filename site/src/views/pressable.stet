// A drawing of a balloon, or of a part of one, which can be pointed at and pressed.
import ../aim
import ../game

pub view Pressable(giver: Int, children: view(), ...g) {
  <g
    ...
    role="presentation"
    on.click={game.drop(giver)}
    on.pointerenter={aim.pointer_enter(giver, event)}
    on.pointermove={aim.pointer_move(giver, event)}
    on.pointerleave={aim.pointer_leave(giver, event)}
  >
    children()
  </g>
}
