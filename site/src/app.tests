import test_tabs { BrowserTab, css, open_tab, wait }
import ./rules/clashes
import ./rules/merger { Merger }
import ./rules/playing
import ./views/steps {
  figures, forecast_in, latest_minute, merge_bees_and_bells, play_two_years, propose, revive,
}

with test_tabs

// Makes the same choices on the page as were made in this merger.
fn reenact(tab: BrowserTab, minute: Merger) {
  propose(tab, minute.first.label(), minute.second.label())
  for i, clash in clashes.between(minute.first, minute.second) {
    ruling = minute.terms.rulings.get(clash.topic) else panic("it was settled")
    tab.click(css(".keep-{ruling.name} [name=matter-{i + 1}]"))
  }

  tab.click("The {minute.society.label()}")
  tab.click("Carry the motion")
}

test "the example in README.md plays as it's told there" {
  tab = open_tab("/")
  propose(tab, "Bee Keepers", "Bell Ringers")
  expect forecast_in(tab) == "3 matters to settle."
  for choice in ["Tuesdays", "Hivemaster-Captain", "Fumigating"] { tab.click(choice) }
  expect forecast_in(tab) == "12 would stay, and 1 would walk out."
  expect tab.texts(css(".member :is(b, .patience)")) == ["Mr Catchpole", "lost 5, can bear 4"]

  tab.click("Carry the motion")
  minute = tab.texts(css(".minute p")).join(" ")
  expect minute.starts_with("The Bee Keepers and the Bell Ringers became the Bee Ringers")
  expect minute.contains("Mr Catchpole walked out to form the Real Bell Ringers.")

  tab.click("Skip to the centenary")
  expect tab.address() == "/?history=n11-11-1.2.ffbf"
  expect tab.texts(css("h1, .bookplate h2")) == ["A Hundred Years of The Bee Ringers", "Mrs Oddie"]
  tab.type("Whose copy?", "Mr Catchpole")
  expect tab.texts(css("h1")) == ["A Hundred Years of The Real Bell Ringers"]

  tab.click("Go to the game")
  revive(tab, "Bee Ringers", "meeting on Wednesdays")
  expect latest_minute(tab).contains("Mr Catchpole came home")
}

test "a perfect game can be played from the first screen to the centenary" {
  set_time_limit(60s)
  tab = open_tab("/")
  perfect = playing.town_at(playing.perfect_game)
  for minute in playing.mergers_of(perfect) {
    reenact(tab, minute)
    expect tab.count(css(".board .face")) == 51
  }

  expect tab.texts(css(".masthead dd")) == ["2", "1", "51 of 51"]
  expect tab.is_visible("A Perfect Union") and tab.is_visible("There is nobody left to merge with")
  tab.click("Read the centenary history")
  expect tab.address() == "/?history=n85-{playing.perfect_game}"
}

test "after ten years, clubs can still be looked at but not merged" {
  set_time_limit(60s)
  tab = open_tab("/")
  ended = playing.finished_game(11)
  for minute in playing.mergers_of(ended) { reenact(tab, minute) }
  expect tab.is_visible("The 10 years are up")

  propose(tab, ended.clubs[0].label(), ended.clubs[1].label())
  expect tab.texts(css("aside h2")) == ["The {ended.clubs[1].label()}"]
  expect tab.count(css(".prompt")) == 0
}

test "the game goes on when the browser can't save it" {
  tab = open_tab("/")
  tab.set_storage_full(true)
  merge_bees_and_bells(tab)
  expect tab.texts(css(".minute h4")) == ["1927: The Bee Ringers"]
}

// A page test can't serve the site from a folder, so site/test/any_folder.mjs does that.
test "opened by index.html, the game and its links stay there" {
  tab = open_tab("/index.html")
  play_two_years(tab)
  tab.click("Skip to the centenary")
  expect tab.address() == "/index.html?history=n19-11-1.2.ffbf-8.0.ffb"
  tab.type("Whose copy?", "Mr Catchpole")
  tab.click("Copy link")
  link = tab.copied() else panic("nothing was copied")
  expect link.ends_with("/index.html?history=n19-11-1.2.ffbf-8.0.ffb&reader=13")

  if each(true, false) { tab.visit("/index.html?history=n19-11") }
  tab.click("Go to the game")
  expect tab.address() == "/index.html" and figures(tab) == ["8", "7", "18 of 51"]
}

test "on a phone, each screen fits and begins where the eye is" {
  set_time_limit(60s)
  tab = open_tab("/")
  tab.resize(360, 740)
  wait(1s)
  expect not tab.overflows_horizontally(css("html"))
  propose(tab, "Bee Keepers", "Bell Ringers", choices: ["Tuesdays", "Hivemaster", "Fumigating"])
  expect not tab.overflows_horizontally(css("html"))
  tab.click("Carry the motion")
  wait(1s)
  expect tab.bounding_box(css(".board")).y >= 0.0

  tab.click("Skip to the centenary")
  wait(1s)
  expect not tab.overflows_horizontally(css("html"))
  expect tab.bounding_box(css(".cover")).y >= 0.0
}

test "clicking at random breaks nothing" {
  set_time_limit(120s)
  tab = open_tab("/")
  merge_bees_and_bells(tab)
  tab.run_random_steps(80)
}
