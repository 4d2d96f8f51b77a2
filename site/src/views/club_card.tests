import test_tabs { css, open_tab }
import ../rules/playing { bee_blowers, bee_ringers, marrow_bowlers }
import ./steps { figures, lapsed, open_game, tab_to }

with test_tabs

test "picking a club shows its night, its customs, its committee and its members" {
  tab = open_tab("/")
  tab.click("Bee Keepers")
  expect tab.is_visible("The Much Dwindling Beekeeping Club")
    and tab.is_visible("Meets on Tuesdays.")
  expect tab.texts(css(".custom .words"))
    == ["Meeting", "in veils", "Fumigating", "newcomers", "Toasting the queen bee"]
  expect tab.texts(css(".committee li"))[0] == "Mrs Oddie, Hivemaster"
  expect tab.count(css(".member")) == 7
  expect tab.texts(css(".member .patience"))[..2] == ["lost 0, can bear 4", "lost 0, can bear 5"]
  expect tab.texts(css(".member .hearts"))[..3] == ["♥♥♥", "♥♥", "♥"]
}

test "the card is put away by its button, by Escape, or by picking the club again" {
  tab = open_tab("/")
  tab.press_in("Bee Keepers", "enter")
  expect tab.count(css(".club-card")) == 1
  tab.press("escape")
  expect tab.count(css(".club-card")) == 0
  tab.click("Bee Keepers")
  tab.click("Close")
  expect tab.count(css(".club-card")) == 0
  tab.click("Bee Keepers")
  tab.click("Bee Keepers")
  expect tab.count(css(".club-card")) == 0
}

test "a card lists its club's lapsed traditions, if it has any" {
  tab = open_game(bee_ringers)
  expect figures(tab) == ["9", "8", "12 of 51"]
  tab.click("Bee Ringers")
  expect lapsed(tab) == [
    "Meeting on Wednesdays From the Bell Ringers. Cherished by 1 person in other clubs.",
    "Hoisting newcomers From the Bell Ringers. Cherished by 1 person in other clubs.",
  ]

  for club in ["Real Bell Ringers", "Lawn Bowlers"] {
    tab.click("Close")
    tab.click(club)
    expect tab.is_visible("The {club}") and not tab.is_visible("Lapsed traditions")
    expect tab.is_visible("Now pick a second bubble to propose a merger.")
  }
}

test "a card shows five lapsed traditions, and any others on request" {
  set_time_limit(60s)
  tab = open_game(marrow_bowlers)
  tab.click("Marrow Bowlers")
  first_five = lapsed(tab)
  expect first_five.size == 5
  expect first_five[0].starts_with("The title of Squire")
    and first_five[1].starts_with("Dining in ribbons")

  // They're folded away again whenever the card is opened.
  tab.click("14 more lapsed traditions")
  tab.click("Close")
  tab.click("Marrow Bowlers")
  expect lapsed(tab) == first_five

  tab.click("14 more lapsed traditions")
  expect lapsed(tab)[..5] == first_five
    and lapsed(tab).size == 19
    and Set.of(lapsed(tab)).size == 19
  last = tab.texts(css(".lapsed b"))[18]
  tab.click(css("details .lapsed:last-child button"))
  expect tab.texts(css(".agenda h2"))[0].lower_ascii()
    == "the marrow bowlers, on reviving {last.lower_ascii()}"
}

test "a card with just five lapsed traditions offers no more" {
  tab = open_game(bee_blowers)
  tab.click("Bee Blowers")
  expect lapsed(tab).size == 5 and tab.count(css(".club-card summary")) == 0
}

test "the other lapsed traditions can be reached from the keyboard, on a phone's screen" {
  set_time_limit(60s)
  tab = open_game(marrow_bowlers)
  tab.resize(360, 740)
  tab.press_in("Marrow Bowlers", "enter")
  tab_to(tab, "14 more lapsed traditions")
  tab.press("enter")
  expect not tab.overflows_horizontally(css("html"))
  tab.press("tab")
  expect tab.is_focused(css("details .lapsed:first-child button"))
}
