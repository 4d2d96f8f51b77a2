// Steps that the page tests share. Their answers are worked out from Much Dwindling's first three
// clubs, whose members are listed here with their tolerance, and then what has three hearts, two
// and one.
//
//   Lovibond    3  whites, Skip, pavilion          Okoro       5  toast, Tuesdays, Hivemaster
//   Loam        4  bowling, whites, Mondays        Gosling     3  Hivemaster, Tuesdays, fumigating
//   Pym         4  Mondays, whites, bowling        Oddie       4  Hivemaster, toast, fumigating
//   Trubshaw    5  pavilion, whites, Mondays       Catchpole   4  Wednesdays, hoisting, tower
//   Upjohn      5  bowling, whites, pavilion       Bagshaw     3  Wednesdays, tower, peal
//   Grubb       5  Skip, pavilion, bowling         Ramsbottom  4  Captain, tower, Wednesdays
//   Bellwether  4  Tuesdays, toast, fumigating     Rumbold     4  Wednesdays, peal, hoisting
//   Inchbald    5  Tuesdays, veils, Hivemaster     Mossop      3  peal, tower, Wednesdays
//   Whipple     4  toast, Tuesdays, fumigating     Voysey      4  peal, Wednesdays, tower
//   Bunce       3  veils, fumigating, toast
import test_tabs { BrowserTab, css, open_blank_tab, open_tab }
import ../rules/playing

pub const go_back = "Back to Much Dwindling"

// The years left, the clubs, and those in the largest.
pub fn figures(tab: BrowserTab) -> List<Text> { tab.texts(css(".masthead dd")) }

// What the open meeting says would come of it.
pub fn forecast_in(tab: BrowserTab) -> Text { tab.texts(css(".agenda footer p"))[0] }

pub fn latest_minute(tab: BrowserTab) -> Text { tab.texts(css(".minute"))[0] }

pub fn bubbles(tab: BrowserTab) -> List<Text> { tab.texts(css(".bubble .name")) }

// The lapsed traditions that the open card shows.
pub fn lapsed(tab: BrowserTab) -> List<Text> { tab.texts(css(".club-card .lapsed > span")) }

pub fn officers(tab: BrowserTab) -> List<Text> { tab.texts(css(".committee b")) }

pub fn officers_on_card(tab: BrowserTab, club: Str) -> List<Text> {
  tab.click(club)
  names = officers(tab)
  tab.click("Close")
  names
}

pub fn propose(tab: BrowserTab, first: Str, second: Str, choices: [Str] = []) {
  tab.click(first)
  tab.click(second)
  for choice in choices { tab.click(choice) }
}

pub fn merge(tab: BrowserTab, first: Str, second: Str, choices: [Str]) {
  propose(tab, first, second, choices: choices)
  tab.click("Carry the motion")
}

pub fn propose_bees_and_bells(tab: BrowserTab) {
  choices: List<Str> = ["Tuesdays", "Hivemaster-Captain", "Fumigating"]
  propose(tab, "Bee Keepers", "Bell Ringers", choices: choices)
}

// This makes the Bee Ringers, and Mr Catchpole walks out as the Real Bell Ringers.
pub fn merge_bees_and_bells(tab: BrowserTab) {
  propose_bees_and_bells(tab)
  tab.click("Carry the motion")
}

pub fn after_first_merger_under(chair: Str) -> BrowserTab {
  tab = open_tab("/")
  propose_bees_and_bells(tab)
  tab.type("Who takes the chair?", chair)
  tab.click("Carry the motion")
  tab
}

pub fn open_first_history() -> BrowserTab {
  tab = open_tab("/")
  merge_bees_and_bells(tab)
  tab.click("Skip to the centenary")
  tab
}

// A year later, this makes the Bee Bowlers.
pub fn merge_in_bowlers(tab: BrowserTab) {
  merge(tab, "Bee Ringers", "Lawn Bowlers", ["Tuesdays", "Hivemaster-Captain-Skip"])
}

pub fn play_two_years(tab: BrowserTab) {
  merge_bees_and_bells(tab)
  merge_in_bowlers(tab)
}

pub fn open_with(save: Str) -> BrowserTab {
  tab = open_blank_tab()
  tab.store(:local, "game", save)
  tab.visit("/")
  tab
}

// A tab that has been played as far as this link.
pub fn open_game(link: Str) -> BrowserTab { open_with(playing.saved(playing.record_at(link))) }

pub fn propose_revival(tab: BrowserTab, club: Str, keepsake: Str) {
  tab.click(club)
  tab.click("Revive {keepsake}")
}

pub fn revive(tab: BrowserTab, club: Str, keepsake: Str) {
  propose_revival(tab, club, keepsake)
  tab.click("Carry the motion")
}

pub fn unite_by_revival() -> BrowserTab {
  tab = open_game(playing.marrow_bowlers)
  expect figures(tab) == ["3", "3", "49 of 51"]
  revive(tab, "Marrow Bowlers", "dining in ribbons")
  tab
}

pub fn tab_to(tab: BrowserTab, label: Str) {
  for _ in 0..30 {
    if tab.is_focused(label) { return }
    tab.press("tab")
  }

  panic("Tab never reached it")
}
