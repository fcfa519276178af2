import test_tabs { BrowserTab, css }
import ../steps { gym, open_phone, settle }

with test_tabs

fn is_in_view(tab: BrowserTab, target: Str, window_height: Int) -> Bool {
  box = tab.bounding_box(target)
  0.0 <= box.y and box.y + box.height <= F64(window_height)
}

test "a short phone opens with the title and the gym in view, and keeps the gym as the game begins" {
  set_time_limit(120s)
  (width, height) = each((360, 640), (390, 664))
  (address, uses_enter) = (each("/", "/?course=417"), each(true, false))
  tab = open_phone(width, height, address: address)
  tab.set_frame_rate(4)
  settle()
  expect is_in_view(tab, css("h1"), height) and is_in_view(tab, gym(), height)
  if uses_enter {
    tab.press("enter")
  } else {
    tab.scroll_by(css("#story"), 0.0, 600.0)
    tab.tap("Swap bodies")
  }

  settle()
  expect tab.count(css(".figure.lanky.pip")) == 1 and is_in_view(tab, gym(), height)
}
