// Working the editor, and reading back its draft.
import test_tabs { BrowserTab, css, role }
import ../rules/cast { Who }
import ./booked_gigs { await_pars, open_set_list }
import ./playing { open_gig }

// Opens the editor on a copy of one of the twelve.
pub fn book_from(tab: BrowserTab, number: Int) {
  open_gig(tab, number)
  open_set_list(tab)
  tab.click("Book a gig")
}

pub fn save_draft(tab: BrowserTab) {
  await_pars()
  tab.click("Save")
}

// What the editor says of the par, once it's had time to work it out.
pub fn par_shown(tab: BrowserTab) -> Text {
  await_pars()
  tab.texts(css(".par"))[0]
}

// Replaces a rider's choices in the editor, by pointer.
pub fn set_choices(tab: BrowserTab, who: Who, choices: [Str]) {
  chips = ".entry.who-{who.name} .chip"
  for _ in 0..tab.count(css(chips)) { tab.click(css("{chips}:nth-child(1 of .chip) .chip-remove")) }
  for choice in choices {
    tab.click("{who.label}'s choices")
    tab.click(role(:option, choice))
    tab.press("escape")
  }
}

// Each row of the editor's list, as in "Cleo: Seat C: D A".
pub fn lineup(tab: BrowserTab) -> List<Text> {
  tab.texts(css(".entry b")).map(name => {
    who = Who.all.first_where(who => who.label == name) else panic("nobody is called {name}")
    index = tab.value("{name}'s start").to_int() else panic("no start is chosen")
    start = tab.texts(css(".entry.who-{who.name} select option"))[index]
    chips = tab.texts(css(".entry.who-{who.name} .chip")).map(chip => chip.replace(" ×", ""))
    "{name}: {start}: {chips.join(" ")}"
  })
}

// Just the rows' starts, as in "C A E".
pub fn starts(tab: BrowserTab) -> Text {
  lineup(tab).map(row => row.split(':').list()[1].trim().replace("Seat ", "")).join(" ")
}

pub fn remarks(tab: BrowserTab) -> List<Text> { tab.texts(css(".remarks span")) }
