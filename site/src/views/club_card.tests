import test_tabs { css, open_tab }

with test_tabs

test "picking a club shows its night, its customs, its committee and its members" {
  tab = open_tab("/")
  tab.click("Bee Keepers")
  expect tab.is_visible("The Much Dwindling Beekeeping Club")
    and tab.is_visible("Meets on Tuesdays.")
  expect tab.texts(css(".custom .words"))
    == ["Meeting", "in veils", "Fumigating", "newcomers", "Toasting the queen bee"]
  expect tab.texts(css(".committee li"))[0] == "Mrs Oddie, Hivemaster"
  expect tab.count(css(".member")) == 7
  expect tab.texts(css(".member .patience"))[..2] == ["lost 0, can bear 4", "lost 0, can bear 5"]
  expect tab.texts(css(".member .hearts"))[..3] == ["♥♥♥", "♥♥", "♥"]
}

test "the card is put away by its button, by Escape, or by picking the club again" {
  tab = open_tab("/")
  tab.press_in("Bee Keepers", "enter")
  expect tab.count(css(".club-card")) == 1
  tab.press("escape")
  expect tab.count(css(".club-card")) == 0
  tab.click("Bee Keepers")
  tab.click("Close")
  expect tab.count(css(".club-card")) == 0
  tab.click("Bee Keepers")
  tab.click("Bee Keepers")
  expect tab.count(css(".club-card")) == 0
}
