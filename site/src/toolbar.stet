import icons { Icon }
import ./game
import ./gym/aim
import ./sound
import ./starting_over

pub view Toolbar(on.report) {
  <label>
    <input
      type="checkbox"
      role="switch"
      checked={aim.shows_landing}
      on.change={aim.show_landing(checked)}
    />
    "Show where she’ll land"
  </label>
  <button on.click={on.report()}><Icon name={icons.clipboard_list}/>"Report card"</button>
  <button
    class="ghost icon"
    aria-label="Sound"
    data-tip="Sound"
    aria-pressed={sound.is_on}
    on.click={sound.toggle()}
  >
    <Icon name={if sound.is_on { icons.volume_2 } else { icons.volume_x }}/>
  </button>
  <button
    class="ghost icon"
    aria-label="Start over"
    data-tip="Start over"
    disabled={game.exam.phase == :lining_up}
    on.click={starting_over.ask()}
  >
    <Icon name={icons.rotate_ccw}/>
  </button>
}
