import icons { Icon }
import widgets/dialog
import ./game
import ./gym/aim
import ./sound

pub action start_over() {
  skip if running

  await offer_to_start_over("Start over?")
}

pub fn offer_to_start_over(question: Str) {
  detail = "This tears up the report card, and both pupils forget what they’ve learned."
  if await dialog.confirm(question, detail: detail, accept: "Tear it up", is_destructive: true) {
    game.start_over()
  }
}

pub view Toolbar(on.report) {
  <label>
    <input
      type="checkbox"
      role="switch"
      checked={aim.shows_landing}
      on.change={aim.show_landing(checked)}
    />
    "Show where she’ll land"
  </label>
  <button on.click={on.report()}><Icon name={icons.clipboard_list}/>"Report card"</button>
  <button
    class="ghost icon"
    aria-label="Sound"
    data-tip="Sound"
    aria-pressed={sound.is_on}
    on.click={sound.toggle()}
  >
    <Icon name={if sound.is_on { icons.volume_2 } else { icons.volume_x }}/>
  </button>
  <button
    class="ghost icon"
    aria-label="Start over"
    data-tip="Start over"
    disabled={game.exam.phase == :lining_up}
    on.click={start_over()}
  >
    <Icon name={icons.rotate_ccw}/>
  </button>
}
