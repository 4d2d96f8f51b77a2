import test_tabs { BrowserTab, css, open_tab, wait }
import ../rules/playing
import ./steps { merge_bees_and_bells, open_game, propose, propose_revival }

with test_tabs

test "the first town has eight bubbles, with a face for each member" {
  tab = open_tab("/")
  expect tab.texts(css(".bubble .name")) == [
    "Lawn Bowlers", "Bee Keepers", "Bell Ringers", "Panto Players", "Marrow Growers",
    "Carp Anglers", "Morris Dancers", "Brass Blowers",
  ]
  expect tab.texts(css(".bubble .count")) == [6, 7, 6, 5, 6, 8, 5, 8].map(n => "{n} members")
  expect tab.count(css(".board .face")) == 51
  expect tab.count(css(".board .face.tint-beekeepers")) == 7
}

test "at a meeting, the faces show how each ruling is taken" {
  tab = open_tab("/")
  propose(tab, "Bee Keepers", "Bell Ringers", choices: ["Tuesdays"])
  expect tab.count(css(".bubble:not([aria-hidden=true])")) == 2
  expect tab.count(css(".board [data-mood=grumbling]")) == 6
  expect not tab.is_visible("Waiting by the door")

  tab.click("Fumigating")
  expect tab.count(css(".board [data-mood=grumbling]")) == 5
  expect tab.count(css(".board .tint-ringers[data-mood=leaving]")) == 1
  expect tab.is_visible("Waiting by the door")

  tab.click("Withdraw")
  expect tab.count(css(".board [data-mood=content]")) == 51
}

test "a merged bubble bears both emblems, and no face is lost" {
  tab = open_tab("/")
  merge_bees_and_bells(tab)
  quarters = "[aria-label='Bee Ringers'] .quarter"
  expect tab.count(css(quarters)) == 2 and tab.count(css("{quarters}.tint-ringers")) == 1
  expect tab.count(css(".board .face")) == 51
}

test "bubbles can be picked from the keyboard" {
  tab = open_tab("/")
  tab.press_in("Carp Anglers", "space")
  tab.press_in("Bee Keepers", "enter")
  expect tab.texts(css(".agenda h2")) == ["The Carp Anglers and the Bee Keepers"]
}

test "dragging one bubble onto another proposes their merger" {
  tab = open_tab("/")
  settle(tab)
  tab.drag("Carp Anglers", "Bee Keepers")
  expect tab.texts(css(".agenda h2")) == ["The Carp Anglers and the Bee Keepers"]
}

// Waits for the bubbles to stop swelling, so that the pointer finds them.
fn settle(tab: BrowserTab) {
  tab.resize(1400, 800)
  wait(1s)
}

test "a drag that falls short neither proposes nor picks, and the next click works" {
  tab = open_tab("/")
  settle(tab)
  tab.click("Bell Ringers")
  tab.point_at("Bee Keepers", 100.0, 100.0)
  tab.pointer_down()
  tab.point_at(css(".stage"), 120.0, 120.0)
  expect tab.count(css(".bubble.held")) == 1 and tab.count(css(".figure.held")) == 7
  tab.pointer_up()
  expect tab.count(css(".held")) == 0 and tab.is_visible("The Bell Ringers")

  tab.click("Lawn Bowlers")
  expect tab.texts(css(".agenda h2")) == ["The Bell Ringers and the Lawn Bowlers"]
}

test "Escape calls off a drag" {
  tab = open_tab("/")
  settle(tab)
  tab.point_at("Bee Keepers", 100.0, 100.0)
  tab.pointer_down()
  tab.point_at("Lawn Bowlers", 100.0, 100.0)
  expect tab.texts(css(".bubble.target .name")) == ["Lawn Bowlers"]
  tab.press("escape")
  tab.pointer_up()
  expect tab.count(css(".agenda, .club-card, .held")) == 0
}

test "a splinter's only member is drawn inside its bubble" {
  tab = open_tab("/")
  settle(tab)
  merge_bees_and_bells(tab)
  wait(2s)

  // The faces come in order of id after the eight bubbles, and Mr Catchpole's id is 13.
  face = tab.bounding_box(css(".board > .figure:nth-of-type(22)"))
  room = tab.bounding_box(css("[aria-label='Real Bell Ringers'] .room"))
  expect room.x < face.x and face.x + face.width < room.x + room.width
  expect room.y < face.y and face.y + face.height < room.y + room.height
}

test "on a phone, the line above the bubbles says what to do next" {
  tab = open_tab("/")
  tab.resize(360, 740)
  expect tab.texts(css(".hint")) == ["Pick two clubs to merge."]
  tab.click("Bee Keepers")
  expect tab.texts(css(".hint")) == ["Pick a partner, or read about them below."]
  tab.click("Bell Ringers")
  expect tab.texts(css(".hint")) == ["Settle their differences below."]

  tab.click("Withdraw")
  merge_bees_and_bells(tab)
  propose_revival(tab, "Bee Ringers", "hoisting newcomers")
  expect tab.texts(css(".hint")) == ["Consider the revival below."]
}

test "on a phone, once the game is over, the line above the bubbles offers no merger" {
  tab = open_game(playing.perfect_game)
  tab.resize(360, 740)
  expect tab.texts(css(".hint")) == ["The verdict is below."]
  tab.click("United Bee Players")
  expect tab.texts(css(".hint")) == ["Read about them below."]
}
