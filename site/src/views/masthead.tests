import test_tabs { BrowserTab, css, open_tab }
import ./steps { merge, merge_bees_and_bells, propose }

with test_tabs

fn figures(tab: BrowserTab) -> List<Text> { tab.texts(css(".masthead dd")) }

test "the figures and the minutes follow each merger, and go back with Undo" {
  tab = open_tab("/")
  expect figures(tab) == ["10", "8", "8 of 51"] and tab.is_disabled("Undo a year")
  merge_bees_and_bells(tab)
  expect figures(tab) == ["9", "8", "12 of 51"]
  expect tab.texts(css(".walkout"))[0]
    .starts_with("Mr Catchpole walked out to form the Real Bell Ringers.")

  merge(tab, "Bee Ringers", "Real Bell Ringers", ["Tuesdays", "Fumigating and hoisting"])
  expect figures(tab) == ["8", "7", "13 of 51"]
  expect tab.texts(css(".minute h4")) == ["1928: The United Bee Ringers", "1927: The Bee Ringers"]
  expect tab.is_visible("It is 1929. Pick two more bubbles.")

  tab.click("Undo a year")
  expect figures(tab) == ["9", "8", "12 of 51"]
  expect tab.texts(css(".minute h4")) == ["1927: The Bee Ringers"]
}

test "undoing in the middle of a meeting calls it off" {
  tab = open_tab("/")
  merge_bees_and_bells(tab)
  propose(tab, "Bee Ringers", "Lawn Bowlers", choices: ["Mondays"])
  tab.click("Undo a year")
  expect tab.count(css(".agenda")) == 0
  tab.click("Bee Keepers")
  expect tab.is_visible("The Bee Keepers")
}

test "a new town asks before it throws away any minutes" {
  tab = open_tab("/")
  merge_bees_and_bells(tab)
  tab.click("New town")
  tab.click("Stay")
  expect tab.count(css(".minute")) == 1
  tab.click("New town")
  tab.click("Move on")
  expect tab.count(css(".minute")) == 0 and figures(tab)[..2] == ["10", "8"]
  expect tab.texts(css("h1")) != ["The Amalgamated Society of Much Dwindling"]
}

test "a save that can't be read gives a fresh start" {
  tab = open_tab("/")
  tab.store(:local, "game", "not a game")
  tab.reload()
  expect tab.texts(css("h1")) == ["The Amalgamated Society of Much Dwindling"]
  merge_bees_and_bells(tab)
  expect figures(tab) == ["9", "8", "12 of 51"]
}
