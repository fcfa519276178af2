import test_tabs { css }
import ../rules/players { play_wildly }
import ../steps { resume }

with test_tabs

test "the plots' labels are at least 10 px, from 320 px up" {
  set_time_limit(120s)
  tab = resume(play_wildly(0).history)
  tab.click("Report card")
  for width in [320, 360, 390, 430, 440, 450, 600, 740, 760, 800, 900, 920, 1024, 1280] {
    tab.resize(width, 750)

    // Each chart is 210 units wide, and its labels are 11 units.
    expect tab.bounding_boxes(css(".distances, .errors")).all(box => box.width * 11.0 >= 2100.0)

    // A line of 10 px text is 11 px high.
    labels = tab.bounding_boxes(css(".pupils figure :is(text, small)"))
    expect labels.count(label => label.height >= 11.0) == 50
    expect not tab.overflows_horizontally(css(".report"))
  }
}
