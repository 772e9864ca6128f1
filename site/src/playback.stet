// The move that the pictures are in the middle of. A move is made at once, and the pictures then
// catch up, so cutting one short loses nothing.
import ./scene/motion { Move, move_ms }

pub data Playback { move: Move, ms: Int }

// It's none while the fleet rests.
pub var playing: Playback? = none

pub fn play_forward(move: Move) { play(move, 0, :forward) }

// If the move is still playing, it turns back from wherever it has got to.
pub fn play_backward(move: Move) {
  shown_ms = if @playing is some(playing) and playing.move == move { playing.ms } else { move_ms }
  play(move, shown_ms, :backward)
}

pub fn stop() {
  play.stop()
  @playing = none
}

table Direction | end_ms: Int | speed: F64 {
  forward       | move_ms     | 1.0
  backward      | 0           | -3.0
}

action play(move: Move, start_ms: Int, direction: Direction) {
  restart if running

  if Window.matches_media("(prefers-reduced-motion: reduce)") {
    @playing = none
    return
  }

  @playing = Playback { move, ms: start_ms }
  began = await Window.next_frame()
  loop {
    now = await Window.next_frame()
    ms = (F64(start_ms) + (now - began) * direction.speed).to_int_clamped(0, move_ms)
    if ms == direction.end_ms { break }
    @playing = Playback { move, ms }
  }

  @playing = none
}
