import test_tabs { BrowserTab, css, open_tab }
import ../rules/playing { bee_blowers }
import ./steps {
  bubbles, figures, merge_bees_and_bells, merge_in_bowlers, open_game, open_with, play_two_years,
  propose, propose_revival, revive,
}

with test_tabs

const unreadable = "The saved minutes couldn't be read, so the game has begun again."

fn damaged_from(year: Int) -> Text {
  "The saved minutes are damaged from {year} on, so the game goes on from there."
}

fn notices(tab: BrowserTab) -> List<Text> { tab.texts(css(".damage p")) }

// The two years' save, with club 99 in place of one that a motion names first.
fn spoiled_save(club: Int) -> Text {
  tab = open_tab("/", browser: "earlier")
  play_two_years(tab)
  save = tab.stored(:local, "game") else panic("it was saved")
  save.replace(`{"first":` + "{club},", `{"first":99,`)
}

test "a first visit and a sound save show no notice" {
  tab = open_tab("/")
  expect notices(tab).is_empty()
  play_two_years(tab)
  tab.reload()
  expect notices(tab).is_empty()
}

test "a save that can't be read gives a fresh start" {
  tab = open_tab("/")
  tab.store(:local, "game", "not a game")
  tab.reload()
  expect tab.texts(css("h1")) == ["The Amalgamated Society of Much Dwindling"]
  merge_bees_and_bells(tab)
  expect figures(tab) == ["9", "8", "12 of 51"]
}

test "a save that can't be read has a notice until a motion is carried" {
  tab = open_with("not a game")
  expect tab.texts(css("h1")) == ["The Amalgamated Society of Much Dwindling"]
  expect figures(tab) == ["10", "8", "8 of 51"] and notices(tab) == [unreadable]

  propose(tab, "Bee Keepers", "Bell Ringers")
  tab.click("Withdraw")
  expect notices(tab) == [unreadable] and tab.stored(:local, "game") == "not a game"

  merge_bees_and_bells(tab)
  expect notices(tab).is_empty() and tab.stored(:local, "game.unread") == "not a game"
  tab.reload()
  expect notices(tab).is_empty()
}

test "a save with an impossible motion has a notice of its year until any move is made" {
  set_time_limit(60s)
  save = spoiled_save(8)
  tab = open_with(save)
  expect figures(tab) == ["9", "8", "12 of 51"] and notices(tab) == [damaged_from(1928)]

  tab.click("Skip to the centenary")
  tab.click("Go to the game")
  tab.reload()
  expect notices(tab) == [damaged_from(1928)] and tab.stored(:local, "game") == save

  match each("carry", "undo", "new town") {
    "carry" => merge_in_bowlers(tab)
    "undo" => tab.click("Undo a year")
    else => {
      tab.click("New town")
      tab.click("Move on")
    }
  }

  expect notices(tab).is_empty()
  tab.reload()
  expect notices(tab).is_empty()
}

test "a save whose first motion is impossible is damaged from 1927" {
  tab = open_with(spoiled_save(1))
  expect figures(tab) == ["10", "8", "8 of 51"] and notices(tab) == [damaged_from(1927)]
}

test "Redo brings back the year that was shown, and not the impossible one" {
  tab = open_with(spoiled_save(8))
  tab.click("Undo a year")
  tab.click("Redo a year")
  expect figures(tab) == ["9", "8", "12 of 51"]
  expect notices(tab).is_empty() and tab.is_disabled("Redo a year")
}

test "a notice goes at the next move even if that can't be saved" {
  is_readable = each(true, false)
  tab = open_with(if is_readable { spoiled_save(1) } else { "not a game" })
  tab.set_storage_full(true)
  expect notices(tab).size == 1
  merge_bees_and_bells(tab)
  expect figures(tab) == ["9", "8", "12 of 51"] and notices(tab).is_empty()
}

test "an open game outlasts the spoiling of its save, so it isn't said to have begun again" {
  tab = open_tab("/")
  merge_bees_and_bells(tab)
  tab.store(:local, "game", "not a game", is_heard: each(true, false))
  expect figures(tab) == ["9", "8", "12 of 51"] and notices(tab).is_empty()
  tab.reload()
  expect figures(tab) == ["10", "8", "8 of 51"] and notices(tab) == [unreadable]
}

test "an impossible motion that's saved while the game is open has a notice" {
  save = spoiled_save(8)
  tab = open_tab("/")
  play_two_years(tab)
  is_heard = each(true, false)
  tab.store(:local, "game", save, is_heard: is_heard)

  // A move that only catches the tab up isn't made, so the notice stays.
  if not is_heard { tab.click("Undo a year") }
  expect figures(tab) == ["9", "8", "12 of 51"] and notices(tab) == [damaged_from(1928)]
}

test "a move in another tab ends the notice" {
  tab = open_with("not a game")
  merge_bees_and_bells(open_tab("/"))
  expect notices(tab).is_empty()
}

test "a save that revives another club's tradition is damaged from that year" {
  tab = open_tab("/")
  merge_bees_and_bells(tab)
  revive(tab, "Bee Ringers", "meeting on Wednesdays")
  save = tab.stored(:local, "game") else panic("it was saved")
  tab.store(:local, "game", save.replace(`"founder":"ringers"`, `"founder":"bowlers"`))
  tab.reload()
  expect figures(tab) == ["9", "8", "12 of 51"] and notices(tab) == [damaged_from(1928)]
}

test "a save whose chair is a stranger or a leaver is damaged from that year" {
  tab = open_game("11-1.2.ffbf.16")
  save = tab.stored(:local, "game") else panic("it was saved")
  tab.store(:local, "game", save.replace(`"chair":16`, `"chair":` + each("0", "13")))
  tab.reload()
  expect figures(tab) == ["10", "8", "8 of 51"] and notices(tab) == [damaged_from(1927)]
}

test "the green, the register and the family tree follow those who move" {
  tab = open_game(bee_blowers)
  propose_revival(tab, "Bee Blowers", "meeting on Wednesdays")
  tab.click("Give up meeting on Tuesdays")
  expect tab.texts(css(".bubble:not([aria-hidden=true]) .name"))
    == ["Real Bell Ringers", "Bee Blowers"]
  expect tab.count(css(".board .tint-beekeepers[data-mood=leaving]")) == 1

  tab.click("Carry the motion")
  expect bubbles(tab)[4..] == ["Bee Blowers", "Continuing Bee Blowers"]
  expect tab.texts(css(".bubble .count"))[4..] == ["26 members", "1 member"]
  expect tab.count(css(".board .face")) == 51

  tab.click("Register")
  for (name, club) in [("Catchpole", "Bee Blowers"), ("Gosling", "Continuing Bee Blowers")] {
    tab.type("Search the register", name)
    expect tab.texts(css(".register tbody td"))[1] == "{club}"
  }

  tab.click("Family tree")
  expect tab.texts(css(".knot"))[..2].sorted() == ["Bee Blowers", "Continuing Bee Blowers"]
  expect tab.attribute(css(".family-tree [role=img]"), "aria-label")
    == "The threads of 51 people, running through 13 clubs"
}

test "Escape withdraws a motion, unless it's pressed in the register's search field" {
  tab = open_tab("/")
  propose(tab, "Bee Keepers", "Bell Ringers")
  tab.click("Register")
  tab.press_in("Search the register", "escape")
  expect tab.count(css(".agenda")) == 1
  tab.press_in("Tuesdays", "escape")
  expect tab.count(css(".agenda")) == 0
}
