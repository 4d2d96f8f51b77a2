import test_tabs { css, open_tab }

with test_tabs

test "the first town has eight bubbles, with a face for each member" {
  tab = open_tab("/")
  expect tab.texts(css(".bubble .name")) == [
    "Lawn Bowlers", "Bee Keepers", "Bell Ringers", "Panto Players", "Marrow Growers",
    "Carp Anglers", "Morris Dancers", "Brass Blowers",
  ]
  expect tab.texts(css(".bubble .count")) == [6, 7, 6, 5, 6, 8, 5, 8].map(n => "{n} members")
  expect tab.count(css(".board .face")) == 51
  expect tab.count(css(".board .face.tint-beekeepers")) == 7
}
