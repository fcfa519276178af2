import test_tabs { css, open_tab }

with test_tabs

test "the first course is drawn where the rules have it" {
  tab = open_tab("/")
  expect tab.count(css(".piece")) == 11 and tab.count(css(".star")) == 3
  expect tab.attribute(css("[data-kind=vault]"), "transform") == "translate(1630 421)"
  expect tab.attribute(css("[data-kind=vault] .top"), "width") == "140"
  expect tab.attribute(css("[data-kind=vault] .top"), "height") == "72"
}

test "each pupil begins in her own body" {
  tab = open_tab("/")
  expect tab.count(css(".figure.tiny.pip")) == 1 and tab.count(css(".figure.lanky.greta")) == 1
}
