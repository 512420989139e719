import test_tabs { css, open_blank_tab, open_tab }
import ../helpers/playing { Meter, click_through, meter, open_gig }

with test_tabs

test "finishing in par earns three stars, and leads to the next gig" {
  tab = open_tab("/")
  click_through(tab, "E>NNN")
  expect not tab.is_visible("Next gig")
  click_through(tab, "1")
  expect tab.texts(css(".score")) == ["6 moves, with a par of 6."]
  expect tab.count(css(".result .earned")) == 3 and tab.is_disabled("Slide up")
  expect tab.is_focused("Next gig")
  tab.press("enter")
  expect tab.texts(css(".billing h2")) == ["Scoot Over"]
    and meter(tab) == Meter { moves: 0, par: 7 }
}

test "the best score outlasts a worse try and a reload, which picks up at the next gig" {
  tab = open_tab("/")
  click_through(tab, "11E>NNN1")
  tab.click("Restart")
  click_through(tab, "1111E>NNN1")
  expect tab.texts(css(".score")) == ["10 moves, with a par of 6. Your best is 8."]
  expect tab.count(css(".result .earned")) == 1

  tab.reload()
  expect tab.texts(css(".billing h2")) == ["Scoot Over"]
  tab.click("Set list")
  expect tab.texts(css(".total")) == ["2 of 36 stars"]
  expect tab.texts(css(".ticket small"))[..2] == ["Best 8 · Par 6", "Par 7"]
}

test "the last gig ends at the set list" {
  tab = open_tab("/")
  open_gig(tab, 12)
  click_through(tab, "NN<E<W<ESENSWN<W<ESENN12")
  expect tab.texts(css(".score")) == ["24 moves, with a par of 24."]
  tab.press("enter")
  expect tab.texts(css(".total")) == ["3 of 36 stars"]
}

test "the game goes on if the saved scores are damaged, or there's no room for them" {
  tab = open_blank_tab()
  tab.store(:local, "scores", "[not scores")
  tab.visit("/")
  tab.set_storage_full(true)
  click_through(tab, "E>NNN1")
  expect tab.is_visible("Next gig")
}
