import ../game
import ./aim
import ./apparatus { Apparatus }
import ./camera
import ./cast { Cast }
import ./interlude { Interlude }
import ./picture
import ./scenery { Scenery }

pub view Stage() {
  <div class="stage">
    <svg
      id="gym"
      viewBox="{camera.left.round_to(1)} 0 {camera.width} {picture.height}"
      role="img"
      aria-label="The gym"
      on.pointerdown={aim.press(event)}
      on.pointermove={aim.follow(event)}
      on.pointerup={aim.release(event)}
      on.pointerleave={aim.cancel()}
      on.pointercancel={aim.cancel()}
    >
      <Scenery/>
      for i, piece in game.exam.round.pieces() key i {
        <Apparatus piece={piece} has_star={game.exam.has_star_on(piece)}/>
      }
      <Cast/>
    </svg>
    if game.is_between_crossings { <Interlude/> }
  </div>
}
