import test_tabs { css, open_tab }
import ../helpers { click_through, open_gig, shows_whole_caption }

with test_tabs

test "a long chain's caption shows to its end in a small window" {
  tab = open_tab("/")
  tab.resize(700, 600)
  open_gig(tab, 12)
  click_through(tab, "NN<")
  expect tab.texts(css(".caption"))[0].ends_with("The sax case goes on Otis's lap.")
  expect shows_whole_caption(tab)
  expect tab.bounding_box(css(".caption")).y + tab.bounding_box(css(".caption")).height <= 600.0
}
