import test_tabs { css }
import ../rules/players { play_clumsily }
import ../steps { begin, resume, send, settle }

with test_tabs

test "a fall is counted, and teaches only the pupil who fell" {
  tab = begin()
  greta = "Falls 36% short, veers to her right"
  expect tab.texts(css(".pupil h2")) == ["Pip on Greta’s legs", "Greta on Pip’s legs"]
  expect tab.texts(css(".pupil p")) == ["Goes 56% too far, veers to her left", greta]
  send(tab, 526, 340)
  expect tab.texts(css(".pupil p")) == ["Goes 40% too far, veers to her left", greta]
  expect tab.texts(css(".learning")) == ["20% used to them", "0% used to them"]
  expect tab.texts(css(".coach header span")) == ["0 stars, 1 fall"]
  expect tab.texts(css(".coach p")) == [
    "Pip meant 2.56 m and went 4.08 m. Fell on the floor.",
    "Point short of where you want her, and a little to her right.",
  ]
}

// Pip now expects a strength of 473 cm, and Greta one of 500.
test "after three swaps on the mats, the figures and the advice follow the minds" {
  tab = resume(play_clumsily(5).history)
  tab.click("Next runner")
  settle()
  expect tab.count(css(".figure.tiny.pip")) == 1 and tab.count(css(".figure.lanky.greta")) == 1
  expect tab.texts(css(".pupil.running h2")) == ["Pip on her own legs"]
  expect tab.texts(css(".pupil p"))
    == ["Falls 32% short, veers to her right", "Lands where you point"]
  expect tab.texts(css(".learning")) == ["15% used to them", "100% used to them"]
  expect tab.texts(css(".coach header span")) == ["15 stars, 9 falls"]
  expect tab.texts(css(".advice")) == ["Point past where you want her, and a little to her left."]
  expect tab.count(css(".past")) == 0
}
