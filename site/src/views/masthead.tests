import test_tabs { BrowserTab, css, open_tab, wait }
import ./steps { figures, go_back, merge, merge_bees_and_bells, play_two_years, propose, tab_to }

with test_tabs

test "the figures and the minutes follow each merger, and go back with Undo" {
  tab = open_tab("/")
  expect figures(tab) == ["10", "8", "8 of 51"] and tab.is_disabled("Undo a year")
  merge_bees_and_bells(tab)
  expect figures(tab) == ["9", "8", "12 of 51"]
  expect tab.texts(css(".walkout"))[0]
    .starts_with("Mr Catchpole walked out to form the Real Bell Ringers.")

  merge(tab, "Bee Ringers", "Real Bell Ringers", ["Tuesdays", "Fumigating and hoisting"])
  expect figures(tab) == ["8", "7", "13 of 51"]
  expect tab.texts(css(".minute h4")) == ["1928: The United Bee Ringers", "1927: The Bee Ringers"]
  expect tab.is_visible("It is 1929. Pick two more bubbles.")

  tab.click("Undo a year")
  expect figures(tab) == ["9", "8", "12 of 51"]
  expect tab.texts(css(".minute h4")) == ["1927: The Bee Ringers"]
}

test "Redo brings back both years that a double click undid, and they're saved" {
  tab = open_tab("/")
  play_two_years(tab)
  minutes = tab.texts(css(".minute"))
  expect tab.is_disabled("Redo a year")
  tab.double_click("Undo a year")
  expect figures(tab) == ["10", "8", "8 of 51"]

  tab.click("Redo a year")
  expect figures(tab) == ["9", "8", "12 of 51"]
  expect tab.texts(css(".walkout"))[0]
    .starts_with("Mr Catchpole walked out to form the Real Bell Ringers.")

  tab.click("Redo a year")
  expect figures(tab) == ["8", "7", "18 of 51"] and tab.is_disabled("Redo a year")
  tab.reload()
  expect figures(tab) == ["8", "7", "18 of 51"] and tab.texts(css(".minute")) == minutes
}

test "withdrawing a motion leaves the undone years, and carrying one forgets them" {
  tab = open_tab("/")
  play_two_years(tab)
  tab.double_click("Undo a year")
  propose(tab, "Lawn Bowlers", "Bee Keepers")
  tab.click("Withdraw")
  expect tab.is_enabled("Redo a year")
  merge(tab, "Lawn Bowlers", "Bee Keepers", ["Mondays and Tuesdays by turns", "Skip"])
  expect tab.is_disabled("Redo a year")
  expect tab.texts(css(".minute h4")) == ["1927: The Lawn Keepers"]
}

test "an undone year outlasts the centenary and a no to New town, but not a yes or a reload" {
  tab = open_tab("/")
  play_two_years(tab)
  tab.click("Undo a year")
  tab.click("Skip to the centenary")
  tab.type("Whose copy?", "Mr Catchpole")
  tab.click("Go to the game")
  tab.click("New town")
  tab.click("Stay")
  expect tab.is_enabled("Redo a year")

  if each(true, false) {
    tab.reload()
  } else {
    tab.click("New town")
    tab.click("Move on")
  }

  expect tab.is_disabled("Redo a year")
}

test "redoing in the middle of a meeting calls it off" {
  tab = open_tab("/")
  play_two_years(tab)
  tab.click("Undo a year")
  propose(tab, "Bee Ringers", "Panto Players")
  expect tab.count(css(".agenda")) == 1
  tab.click("Redo a year")
  expect tab.count(css(".agenda")) == 0 and figures(tab) == ["8", "7", "18 of 51"]
  tab.click("Panto Players")
  expect tab.is_visible("The Panto Players")
}

test "the heading and its three buttons fit a phone" {
  tab = open_tab("/")
  tab.resize(360, 740)
  play_two_years(tab)
  wait(1s)
  expect not tab.overflows_horizontally(css("html"))
  figures_box = tab.bounding_box(css(".masthead dl"))
  buttons = tab.bounding_boxes(css(".masthead button"))
  expect buttons.size == 3 and buttons.all(it => it.x + it.width <= 360.0)
  expect buttons.all(it => it.x >= figures_box.x + figures_box.width and it.y == buttons[0].y)
}

test "undoing in the middle of a meeting calls it off" {
  tab = open_tab("/")
  merge_bees_and_bells(tab)
  propose(tab, "Bee Ringers", "Lawn Bowlers", choices: ["Mondays"])
  tab.click("Undo a year")
  expect tab.count(css(".agenda")) == 0
  tab.click("Bee Keepers")
  expect tab.is_visible("The Bee Keepers")
}

test "a new town asks before it throws away any minutes" {
  tab = open_tab("/")
  merge_bees_and_bells(tab)
  tab.click("New town")
  tab.click("Stay")
  expect tab.count(css(".minute")) == 1
  tab.click("New town")
  tab.click("Move on")
  expect tab.count(css(".minute")) == 0 and figures(tab)[..2] == ["10", "8"]
  expect tab.texts(css("h1")) != ["The Amalgamated Society of Much Dwindling"]
}

fn is_fresh_much_dwindling(tab: BrowserTab) -> Bool {
  tab.texts(css("h1")) == ["The Amalgamated Society of Much Dwindling"]
    and figures(tab) == ["10", "8", "8 of 51"]
    and tab.is_visible("Much Dwindling, 1927")
    and tab.is_disabled("Undo a year")
    and tab.is_disabled("Redo a year")
    and not tab.is_visible(go_back)
}

test "another town leads back to Much Dwindling, and asks first if it has any minutes" {
  tab = open_tab("/")
  expect is_fresh_much_dwindling(tab)
  tab.click("New town")
  tab.click(go_back)
  expect is_fresh_much_dwindling(tab)
  tab.reload()
  expect is_fresh_much_dwindling(tab)

  tab.click("New town")
  merge(tab, "Lawn Bowlers", "Bee Keepers", ["Mondays and Tuesdays by turns", "Skip"])
  played = tab.texts(css(".masthead, .minute"))
  tab.click(go_back)
  expect tab.is_visible("Start again in Much Dwindling?")
  tab.click("Stay")
  expect tab.texts(css(".masthead, .minute")) == played
  tab.click(go_back)
  tab.click("Move on")
  expect is_fresh_much_dwindling(tab)
}

test "the way back works by keyboard, and leaves the focus on the town's name" {
  tab = open_tab("/")
  tab.click("New town")
  has_minutes = each(true, false)
  if has_minutes {
    merge(tab, "Lawn Bowlers", "Bee Keepers", ["Mondays and Tuesdays by turns", "Skip"])
  }

  tab.reload()
  tab_to(tab, go_back)
  tab.press("enter")
  if has_minutes {
    tab.press("escape")
    expect tab.is_focused(go_back) and tab.count(css(".minute")) == 1
    tab.press("space")
    tab_to(tab, "Move on")
    tab.press("enter")
  }

  expect is_fresh_much_dwindling(tab)
  expect tab.is_focused(css("h1"))
  tab.press("tab")
  expect tab.is_focused("New town")
}

test "the way back fits a phone with its words, and moves no other button" {
  tab = open_tab("/")
  tab.resize(360, 740)
  new_town = tab.bounding_box("New town")
  tab.click("New town")
  expect tab.bounding_box("New town") == new_town

  way_back = tab.bounding_box(go_back)
  expect way_back.x >= 0.0 and way_back.x + way_back.width <= 360.0 and way_back.width > 150.0
  expect not tab.bounding_boxes(css(".masthead :is(h1, dl, .actions)"))
    .any(it => it.overlaps(way_back))
  expect not tab.overflows_horizontally(css("html"))
  tab.click(go_back)
  expect is_fresh_much_dwindling(tab)
}
