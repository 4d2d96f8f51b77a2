// The rules prove what a record does. These check that the page saves, loads and links the right
// one.
import random
import test_tabs { BrowserTab, css, open_tab, role }
import ./rules/playing { bee_ringers }
import ./views/steps {
  after_first_merger_under, figures, go_back, lapsed, merge, merge_bees_and_bells, merge_in_bowlers,
  officers_on_card, open_game, open_with, play_two_years, revive, unite_by_revival,
}

with test_tabs

const much_dwindling = `{"seed":11,"motions":[]}`
const not_done = "That wasn't done, because the game has changed in another tab."

// All that the game's screen says about the town.
fn standing(tab: BrowserTab) -> List<Text> {
  tab.texts(css("h1, .masthead dd, .bubble .name, .bubble .count, .minute"))
}

fn years(tab: BrowserTab) -> List<Text> { tab.texts(css(".minute h4")) }

// The first years of a game that's played at random. Town 11 is Much Dwindling.
fn save_of(seed: u32, years_played: Int) -> Text {
  motions = playing.record_of(seed).motions
  playing.saved(Record { seed, motions: motions[..min(years_played, motions.size)] })
}

// A tab that's frozen, or in the back/forward cache, isn't told what another tab has saved.
fn save_unheard(tab: BrowserTab, save: Str?) { tab.store(:local, "game", save, is_heard: false) }

test "Undo gives back each year as it was shown, before a reload and after one" {
  tab = open_tab("/")
  at_first = standing(tab)
  merge_bees_and_bells(tab)
  after_one_year = standing(tab)
  merge_in_bowlers(tab)
  expect years(tab) == ["1928: The Bee Bowlers", "1927: The Bee Ringers"]

  for earlier in [after_one_year, at_first] {
    tab.reload()
    tab.click("Undo a year")
    expect standing(tab) == earlier
    tab.reload()
    expect standing(tab) == earlier
  }

  expect tab.is_disabled("Undo a year")
}

test "a revival can end the game, and be undone, redone and reloaded" {
  set_time_limit(60s)
  tab = unite_by_revival()
  expect figures(tab) == ["2", "1", "51 of 51"] and tab.is_visible("A Perfect Union")
  minutes = tab.texts(css(".minute"))
  for name in ["Major Pargeter", "Mr Pettigrew"] { expect minutes[0].contains("{name} came home") }

  tab.click("Marrow Bowlers")
  expect not lapsed(tab).is_empty() and tab.count(css(".lapsed button, .prompt")) == 0

  tab.click("Undo a year")
  expect figures(tab) == ["3", "3", "49 of 51"]
  tab.click("Redo a year")
  tab.reload()
  expect figures(tab) == ["2", "1", "51 of 51"] and tab.texts(css(".minute")) == minutes
}

test "a pick outlasts Undo, Redo and a reload, and is the same in another tab" {
  tab = after_first_merger_under("Mrs Rumbold")
  other = open_tab("/")
  tab.click("Undo a year")
  expect figures(other) == ["10", "8", "8 of 51"]
  tab.click("Redo a year")
  expect officers_on_card(tab, "Bee Ringers")[0] == "Mrs Rumbold"
  expect officers_on_card(other, "Bee Ringers")[0] == "Mrs Rumbold"
  tab.reload()
  expect officers_on_card(tab, "Bee Ringers")[0] == "Mrs Rumbold"
}

test "two tabs that both merge and undo are playing one game" {
  (tab, other) = (open_tab("/"), open_tab("/"))
  steps.propose(tab, "Bee Keepers", "Lawn Bowlers", choices: ["Mondays"])
  merge_bees_and_bells(other)
  merge_in_bowlers(tab)
  expect years(other) == ["1928: The Bee Bowlers", "1927: The Bee Ringers"]

  // The Bee Bowlers' id is about to go to another club, which this meeting mustn't be taken for.
  steps.propose(tab, "Bee Bowlers", "Panto Players")
  other.click("Undo a year")
  merge(other, "Bee Ringers", "Real Bell Ringers", ["Tuesdays", "Fumigating and hoisting"])
  expect tab.count(css(".agenda")) == 0
  expect years(tab) == ["1928: The United Bee Ringers", "1927: The Bee Ringers"]

  tab.click("Undo a year")
  expect years(other) == ["1927: The Bee Ringers"] and standing(tab) == standing(other)
}

test "a merger outlasts a reload, and calls off another tab's meeting" {
  (tab, other) = (open_tab("/"), open_tab("/"))
  steps.propose(other, "Lawn Bowlers", "Bee Keepers", choices: ["Mondays"])
  expect other.count(css(".agenda")) == 1
  merge_bees_and_bells(tab)
  expect other.count(css(".agenda")) == 0

  tab.reload()
  for each_tab in [tab, other] {
    expect each_tab.texts(css(".bubble .name"))[6..] == ["Bee Ringers", "Real Bell Ringers"]
    expect each_tab.texts(css(".bubble .count"))[6..] == ["12 members", "1 member"]
  }
}

test "one tab's revival calls off another's, and both play on in one game" {
  (tab, other) = (open_game(bee_ringers), open_tab("/"))
  steps.propose_revival(other, "Bee Ringers", "hoisting newcomers")
  revive(tab, "Bee Ringers", "meeting on Wednesdays")
  expect other.count(css(".agenda")) == 0 and figures(other) == ["8", "7", "13 of 51"]

  revive(other, "Bee Ringers", "hoisting newcomers")
  expect figures(tab) == ["7", "7", "13 of 51"]
  expect tab.texts(css(".minute")) == other.texts(css(".minute"))
}

test "each tab redoes only what it undid since the other moved" {
  tab = open_tab("/")
  play_two_years(tab)
  tab.click("Undo a year")
  other = open_tab("/")
  other.click("Undo a year")
  expect figures(tab) == ["10", "8", "8 of 51"] and figures(other) == figures(tab)
  expect tab.is_disabled("Redo a year")

  other.click("Redo a year")
  expect years(other) == ["1927: The Bee Ringers"] and standing(tab) == standing(other)
  expect other.is_disabled("Redo a year") and tab.is_disabled("Redo a year")
}

test "another tab's move forgets the undone years of a tab that's at the centenary" {
  (tab, other) = (open_tab("/"), open_tab("/"))
  play_two_years(tab)
  tab.click("Undo a year")
  tab.click("Skip to the centenary")
  other.click("Undo a year")
  if each(true, false) { other.click("Redo a year") }
  tab.click("Go to the game")
  expect standing(tab) == standing(other) and tab.is_disabled("Redo a year")
}

test "a link leaves out a year that was undone, and shows a friend the same history" {
  tab = open_tab("/")
  merge(tab, "Lawn Bowlers", "Bee Keepers", ["Mondays and Tuesdays by turns", "Skip"])
  tab.click("Undo a year")
  merge_bees_and_bells(tab)
  played = tab.texts(css(".minute"))
  tab.click("Skip to the centenary")
  expect tab.address() == "/?history=n11-11-1.2.ffbf"

  friend = open_tab(tab.address(), browser: "friend")
  expect friend.texts(css(".minute")) == played
  expect friend.texts(css("main")) == tab.texts(css("main"))
  expect friend.stored_keys(:local).is_empty()
}

fn agree_to_bowl_in_veils(tab: BrowserTab) {
  choices: List<Text> = ["Mondays and Tuesdays by turns", "Skip"]
  steps.propose(tab, "Lawn Bowlers", "Bee Keepers", choices: choices)
}

test "a motion isn't carried in a town that it wasn't debated in" {
  tab = open_tab("/")
  agree_to_bowl_in_veils(tab)
  save_unheard(tab, `{"seed":12,"motions":[]}`)
  tab.click("Carry the motion")
  expect tab.texts(css("h1")) == ["The Amalgamated Society of Little Arrears"]
  expect years(tab).is_empty() and tab.count(css(".agenda")) == 0
}

test "a motion about a club that another tab has ended is called off" {
  tab = open_tab("/")
  merge_bees_and_bells(tab)
  later = tab.stored(:local, "game")
  tab.click("Undo a year")
  agree_to_bowl_in_veils(tab)
  save_unheard(tab, later)
  tab.click("Carry the motion")
  expect years(tab) == ["1927: The Bee Ringers"] and tab.count(css(".agenda")) == 0
  expect tab.texts(role(:alert)).all(it => it.is_empty())
}

test "a revival isn't carried in a game that has changed unheard" {
  tab = open_game(bee_ringers)
  earlier = tab.stored(:local, "game")
  revive(tab, "Bee Ringers", "meeting on Wednesdays")
  steps.propose_revival(tab, "Bee Ringers", "hoisting newcomers")
  save_unheard(tab, earlier)
  tab.click("Carry the motion")
  expect tab.is_visible(not_done)
  expect tab.stored(:local, "game") == earlier and figures(tab) == ["9", "8", "12 of 51"]
}

test "Undo doesn't take back a year that this tab hasn't shown" {
  tab = open_tab("/")
  merge_bees_and_bells(tab)
  merge_in_bowlers(tab)
  later = tab.stored(:local, "game")
  tab.click("Undo a year")
  save_unheard(tab, later)
  tab.click("Undo a year")
  expect years(tab) == ["1928: The Bee Bowlers", "1927: The Bee Ringers"]
  tab.click("Undo a year")
  expect years(tab) == ["1927: The Bee Ringers"]
}

test "leaving a town doesn't throw away minutes that this tab hasn't shown" {
  (way_out, seed) = each(("New town", u32(11)), (go_back, u32(12)))
  later = save_of(seed, 1)
  tab = open_with(later)
  shown = standing(tab)
  tab.click("Undo a year")
  save_unheard(tab, later)
  tab.click(way_out)
  expect tab.stored(:local, "game") == later and standing(tab) == shown and years(tab).size == 1
}

test "New town doesn't throw away a game that was begun while it was asking about another" {
  (tab, other) = (open_tab("/"), open_tab("/"))
  merge_bees_and_bells(tab)
  tab.click("New town")

  other.click("New town")
  other.click("Move on")
  agree_to_bowl_in_veils(other)
  other.click("Carry the motion")
  played = standing(other)

  expect tab.is_visible("The minutes of Much Dwindling will be thrown away.")
  tab.click("Move on")
  expect years(other) == ["1927: The Lawn Keepers"]
  expect standing(other) == played and standing(tab) == played
}

test "a yes to leaving a town throws away the game that was asked about, and never another" {
  set_time_limit(120s)
  (way_out, asked_about) =
    each(("New town", save_of(11, 1)), ("New town", save_of(11, 2)), (go_back, save_of(12, 1)))
  latest = save_of(each(11, 12), each(0, 1, 2))

  tab = open_tab("/")
  tab.store(:local, "game", asked_about)
  tab.click(way_out)
  tab.store(:local, "game", latest, is_heard: each(true, false))
  tab.click("Move on")

  has_changed = latest != asked_about
  expect (tab.stored(:local, "game") == latest) == has_changed
  expect tab.is_visible(not_done) == has_changed
  if way_out == go_back and not has_changed { expect tab.stored(:local, "game") == much_dwindling }
}

test "a player is told when a move isn't made, and only then" {
  tab = open_tab("/")
  merge_bees_and_bells(tab)
  steps.propose(tab, "Bee Ringers", "Lawn Bowlers", choices: [
    "Tuesdays", "Hivemaster-Captain-Skip",
  ])
  is_stale = each(true, false)
  if is_stale { save_unheard(tab, save_of(12, 0)) }

  move = each("Carry the motion", "Undo a year", "New town")
  tab.click(move)
  if move == "New town" { tab.click("Move on") }
  expect tab.is_visible(not_done) == is_stale
}

test "a tab that has missed a move only catches up, and forgets its undone years" {
  tab = open_tab("/")
  play_two_years(tab)
  tab.click("Undo a year")
  latest = each(save_of(11, 0), save_of(12, 1))
  save_unheard(tab, latest)
  tab.click(each("Redo a year", "Undo a year"))
  expect tab.is_visible(not_done)
  expect tab.stored(:local, "game") == some(latest) and tab.is_disabled("Redo a year")
}

test "Undo and Redo in two tabs only ever show and save the years that were played" {
  set_time_limit(120s)
  var played = playing.record_of(11)
  played.motions.truncate(3)
  tabs = [open_tab("/"), open_tab("/")]
  tabs[0].store(:local, "game", playing.saved(played))
  tabs[1].reload()

  // How many years there are, and how many more each tab could bring back.
  var count = 3, spare = [0, 0]
  var rng = random.new(each(1, 2, 3)), at = 0
  for _ in 0..30 {
    if rng.below(8) == 0 { at = 1 - at }
    is_redo = rng.below(2) == 0
    button = if is_redo { "Redo a year" } else { "Undo a year" }
    available = if is_redo { spare[at] } else { count }
    expect tabs[at].is_enabled(button) == (available > 0)
    if tabs[at].is_disabled(button) { continue }

    tabs[at].click(button)
    step = if is_redo { 1 } else { -1 }
    count += step
    spare[at] -= step
    spare[1 - at] = 0
    expect years(tabs[at]).size == count and standing(tabs[0]) == standing(tabs[1])
    expect tabs[at].stored(:local, "game")
      == playing.saved(Record { seed: 11, motions: played.motions[..count] })
  }
}

test "years that couldn't be saved can still be added to and undone" {
  tab = open_tab("/")
  merge_bees_and_bells(tab)
  tab.set_storage_full(true)
  merge_in_bowlers(tab)
  expect years(tab) == ["1928: The Bee Bowlers", "1927: The Bee Ringers"]
  tab.click("Undo a year")
  expect years(tab) == ["1927: The Bee Ringers"]
  tab.click("Undo a year")
  merge_bees_and_bells(tab)
  expect years(tab) == ["1927: The Bee Ringers"]
}

test "a year can be undone and redone when the browser can't save" {
  tab = open_tab("/")
  merge_bees_and_bells(tab)
  tab.set_storage_full(true)
  merge_in_bowlers(tab)
  played = standing(tab)
  tab.double_click("Undo a year")
  tab.double_click("Redo a year")
  expect standing(tab) == played
}

test "a new town takes the place of a save that can't be read" {
  tab = open_tab("/")
  at_first = standing(tab)
  tab.store(:local, "game", "not a game")
  tab.click("New town")
  moved = standing(tab)
  tab.reload()
  expect standing(tab) == moved and moved != at_first
}

// Town 94 is called Much Dwindling too, but has other clubs and people.
test "every other town leads back to the first, however far it has been played" {
  set_time_limit(120s)
  years_played = each(0, 1, 10)
  tab = open_tab("/")
  at_first = standing(tab)
  tab.store(:local, "game", save_of(each(0, 12, 94, 4294967295), years_played))
  tab.click(go_back)
  if years_played > 0 { tab.click("Move on") }
  expect standing(tab) == at_first and tab.stored(:local, "game") == much_dwindling
}

test "the first town never offers the way back, however far it has been played" {
  tab = open_tab("/")
  tab.store(:local, "game", save_of(11, each(0, 1, 10)))
  expect tab.is_visible("New town") and not tab.is_visible(go_back)
}

test "going back forgets the undone years, and takes other tabs with it" {
  (tab, other) = (open_tab("/"), open_tab("/"))
  at_first = standing(tab)
  tab.store(:local, "game", save_of(12, 2))
  other.reload()
  tab.click("Undo a year")
  is_all_undone = each(true, false)
  if is_all_undone { tab.click("Undo a year") }
  other.click(other.texts(css(".bubble .name"))[0])
  other.click(other.texts(css(".bubble .name"))[1])
  expect other.count(css(".agenda")) == 1

  tab.click(go_back)
  if not is_all_undone {
    tab.click("Stay")
    expect tab.is_enabled("Redo a year")
    tab.click(go_back)
    tab.click("Move on")
  }

  expect standing(tab) == at_first and tab.is_disabled("Redo a year")
  expect standing(other) == at_first and other.count(css(".agenda")) == 0
}
