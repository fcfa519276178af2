import ../game
import ./aim
import ./apparatus { Apparatus }
import ./camera
import ./cast { Cast }
import ./chalk { PastJumps, Plan, Target }
import ./interlude { Interlude }
import ./obstacles { ObstacleDrawing }
import ./picture
import ./scenery { Scenery }

pub view Stage(on.report) {
  <div class="stage">
    <svg
      id="gym"
      viewBox="{camera.left.round_to(1)} 0 {camera.width} {picture.height}"
      role="application"
      aria-label="The gym. The arrow keys aim, and Enter goes."
      tabindex="0"
      autofocus={game.exam.phase == :crossing}
      on.keydown={aim.press_key(event)}
      on.pointerdown={aim.press(event)}
      on.pointermove={aim.follow(event)}
      on.pointerup={aim.release(event)}
      on.pointerleave={aim.cancel(event)}
      on.pointercancel={aim.cancel(event)}
    >
      <Scenery/>
      // Keep these in the layout's order. Where two overlap, `piece_shown` in sides.stet takes the
      // later one to be on top, and that decides whether an aim there is a run or a jump.
      for i, piece in game.exam.layout().pieces key i {
        <Apparatus piece={piece} has_star={game.exam.has_star_on(piece)}/>
      }
      for i, obstacle in game.exam.layout().obstacles key i {
        <ObstacleDrawing obstacle={obstacle} lane={game.stance.ground.y}/>
      }
      <PastJumps/>
      <Plan/>
      <Cast/>
      <Target/>
    </svg>
    // Starting over can put one card in another's place, and the key has it take the focus again.
    if game.is_between_crossings {
      <Interlude key={game.exam.phase} on.report={on.report()}/>
    }
  </div>
}
