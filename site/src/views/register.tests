import test_tabs { css, open_tab }
import ./steps { merge_bees_and_bells, open_game }

with test_tabs

test "the register finds people, with their club and what they've lost" {
  tab = open_tab("/")
  merge_bees_and_bells(tab)
  tab.click("Register")
  tab.type("Search the register", "Rumbold")
  expect tab.texts(css(".register .who")) == ["Mrs Rumbold"]
  cells = tab.texts(css(".register tbody td"))
  expect cells[1] == "Bee Ringers" and cells[3..] == ["4", "4"]
  expect tab.texts(css(".register del")) == ["meeting on Wednesdays", "hoisting newcomers"]

  tab.type("Search the register", "Catchpole")
  splinter_cells = tab.texts(css(".register tbody td"))
  expect splinter_cells[1] == "Real Bell Ringers" and splinter_cells[3..] == ["0", "4"]
}

test "the register is searched by club, and by what people cherish" {
  tab = open_game("11-1.2.ffbf")
  tab.click("Register")
  tab.type("Search the register", "Real Bell")
  expect tab.texts(css(".register .who")) == ["Mr Catchpole"]
  tab.type("Search the register", "hoisting")
  expect tab.texts(css(".register .who")) == ["Mrs Rumbold", "Mr Catchpole"]
}

test "a search that finds nobody says so" {
  tab = open_tab("/")
  tab.click("Register")
  tab.type("Search the register", "zzz")
  expect tab.count(css(".register .who")) == 0 and tab.is_visible("No results")
}
