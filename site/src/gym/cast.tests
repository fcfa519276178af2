import test_tabs { BrowserTab, becomes_true, css, wait }
import ../rules/players { next_point, play_clumsily }
import ../steps { click, resume, settle }

with test_tabs

fn shows_lightning(tab: BrowserTab) -> Bool { tab.count(css("path[stroke='#8a63e8']")) == 1 }

// The name that's nearest to being straight above that body.
fn name_over(tab: BrowserTab, body: Body) -> Text? {
  feet = tab.bounding_box(css(".figure.{body.name} .shadow"))
  tab.texts(css(".tag")).min_by(name => {
    (tab.bounding_box(css(".tag", text: name)).x - feet.x).abs().to_int_clamped()
  })
}

test "a swap is shown as a round begins, and not as its second runner steps up" {
  (crossed, button, swaps) = each((1, "Next runner", false), (2, "Swap back", true))
  tab = resume(play_clumsily(crossed).history)
  tab.click(button)
  wait(500ms)
  expect shows_lightning(tab) == swaps
}

test "a charged mat shows its swap, and the names change heads" {
  set_time_limit(120s)
  var twin = play_clumsily(4)
  tab = resume(twin.history)
  tab.click("Swap again")
  twin.exam.call_next()
  while twin.exam.footing.kind != :charged {
    settle()
    expect name_over(tab, :lanky) == "Pip" and name_over(tab, :tiny) == "Greta"
    pointed = next_point(twin.exam)
    click(tab, pointed.x, pointed.y)
    _ = twin.exam.point(pointed)
  }

  expect becomes_true(2s, () => shows_lightning(tab))
  settle()
  expect name_over(tab, :lanky) == "Greta" and name_over(tab, :tiny) == "Pip"
}
