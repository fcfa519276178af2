import test_tabs { css }
import ../steps { begin, send }

with test_tabs

test "a fall is counted, and teaches only the pupil who fell" {
  tab = begin()
  greta = "Falls 36% short, veers to her right"
  expect tab.texts(css(".pupil h2")) == ["Pip on Greta’s legs", "Greta on Pip’s legs"]
  expect tab.texts(css(".pupil p")) == ["Goes 56% too far, veers to her left", greta]
  send(tab, 526, 340)
  expect tab.texts(css(".pupil p")) == ["Goes 40% too far, veers to her left", greta]
  expect tab.texts(css(".learning")) == ["20% used to them", "0% used to them"]
  expect tab.texts(css(".coach header span")) == ["0 stars, 1 fall"]
  expect tab.texts(css(".coach p")) == [
    "Pip meant 2.56 m and went 4.08 m. Fell on the floor.",
    "Point short of where you want her, and a little to her right.",
  ]
}
