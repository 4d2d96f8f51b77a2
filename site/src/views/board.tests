import test_tabs { css, open_tab }
import ./steps { merge_bees_and_bells, propose }

with test_tabs

test "the first town has eight bubbles, with a face for each member" {
  tab = open_tab("/")
  expect tab.texts(css(".bubble .name")) == [
    "Lawn Bowlers", "Bee Keepers", "Bell Ringers", "Panto Players", "Marrow Growers",
    "Carp Anglers", "Morris Dancers", "Brass Blowers",
  ]
  expect tab.texts(css(".bubble .count")) == [6, 7, 6, 5, 6, 8, 5, 8].map(n => "{n} members")
  expect tab.count(css(".board .face")) == 51
  expect tab.count(css(".board .face.tint-beekeepers")) == 7
}

test "at a meeting, the faces show how each ruling is taken" {
  tab = open_tab("/")
  propose(tab, "Bee Keepers", "Bell Ringers", choices: ["Tuesdays"])
  expect tab.count(css(".bubble:not([aria-hidden=true])")) == 2
  expect tab.count(css(".board [data-mood=grumbling]")) == 6
  expect not tab.is_visible("Waiting by the door")

  tab.click("Fumigating")
  expect tab.count(css(".board [data-mood=grumbling]")) == 5
  expect tab.count(css(".board .tint-ringers[data-mood=leaving]")) == 1
  expect tab.is_visible("Waiting by the door")

  tab.click("Withdraw")
  expect tab.count(css(".board [data-mood=content]")) == 51
}

test "a merged bubble bears both emblems, and no face is lost" {
  tab = open_tab("/")
  merge_bees_and_bells(tab)
  quarters = "[aria-label='Bee Ringers'] .quarter"
  expect tab.count(css(quarters)) == 2 and tab.count(css("{quarters}.tint-ringers")) == 1
  expect tab.count(css(".board .face")) == 51
}
