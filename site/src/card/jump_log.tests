import test_tabs { BrowserTab, css }
import ../steps { begin, send }

with test_tabs

// Each match lies within the card's width, and there are this many.
fn expect_in_view(tab: BrowserTab, target: Str, count: Int) {
  card = tab.bounding_box(css(".report"))
  boxes = tab.bounding_boxes(target)
  expect boxes.count(box => card.x <= box.x <= card.x + card.width - box.width) == count
}

test "a phone shows all seven facts of a jump" {
  tab = begin()
  send(tab, 270, 180)
  send(tab, 330, -200)
  tab.resize(each(390, 320), 750)
  tab.click("Report card")
  expect tab.texts(css("tbody tr > *"))
    == ["1", "Pip", "Greta’s legs", "3.20 m", "1.42 m", "1.78 m", "Hit the wall"]
  expect_in_view(tab, css("tbody tr > *"), 7)
}
