// Opening booked gigs by a link or from the set list, and reading what's said of them.
import test_tabs { BrowserTab, css, wait }
import ../booking/link { code_for }
import ../booking/puzzle { Booking }

pub fn link_to(booking: Booking) -> Text { "/#gig={code_for(booking)}" }

// In a test, a worker takes 10 ms to find a par.
pub fn await_pars() { wait(100ms) }

pub fn follow(tab: BrowserTab, address: Str) {
  tab.visit(address)
  await_pars()
}

pub fn reload(tab: BrowserTab) {
  tab.reload()
  await_pars()
}

pub fn open_set_list(tab: BrowserTab) {
  if tab.count(css(".set-list")) == 0 { tab.click("Set list") }
  await_pars()
}

// What the set list says of each booked gig, as in "Side Door, Best 5 · Par 5, 2 moves in".
pub fn your_gigs(tab: BrowserTab) -> List<Text> {
  open_set_list(tab)
  var found = List<Text>()
  for number in 1..=tab.count(css(".your-gigs li")) {
    found.push(
      tab.texts(css(".your-gigs li:nth-of-type({number}) .ticket > :not(.stars)")).join(", ")
    )
  }

  tab.click("Close")
  found
}

// Presses "Play", which is the ticket itself, or one of the buttons under a booked gig.
pub fn choose(tab: BrowserTab, number: Int, button: Str) {
  open_set_list(tab)
  row = ".your-gigs li:nth-of-type({number})"
  tab.click(if button == "Play" { css("{row} .ticket") } else { css("{row} button", text: button) })
}

// Deletes a booked gig, and closes the set list.
pub fn delete(tab: BrowserTab, number: Int) {
  choose(tab, number, "Delete")
  tab.click(css("dialog.confirm button", text: "Delete"))
  tab.click("Close")
}

// What the toasts say, without their buttons.
pub fn notices(tab: BrowserTab) -> List<Text> {
  tab.texts(css(".toast")).map(words => words.replace(" ×", ""))
}
