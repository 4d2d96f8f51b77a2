import test_tabs { BrowserTab, css, open_tab }
import ../rules/playing
import ./steps { open_game }

with test_tabs

// How many sprays of laurel and how many crowns the badge in this part of the page has.
fn ornaments(tab: BrowserTab, part: Str) -> (Int, Int) {
  (tab.count(css("{part} .laurel")), tab.count(css("{part} .crown")))
}

test "a club of two founders is Joint, and its badge is plain" {
  tab = open_tab("/?history=n11-11-1.2.ffbf")
  expect tab.texts(css(".cover .formal b"))
    == ["The Much Dwindling Joint Beekeeping and Bell-Ringing Society"]
  expect ornaments(tab, ".cover") == (0, 0)
}

test "a club of three founders is Amalgamated, and its badge has laurels" {
  tab = open_tab("/?history=n19-11-1.2.ffbf-8.0.ffb")
  expect tab.texts(css(".cover .formal b"))
    == ["The Much Dwindling Amalgamated Beekeeping, Bell-Ringing and Bowling Society"]
  expect ornaments(tab, ".cover") == (2, 0)
}

test "a club of all eight is Grand Amalgamated, and its badge has laurels and a crown" {
  tab = open_game(playing.perfect_game)
  tab.click("United Bee Players")
  expect tab.texts(css(".club-card .formal")) == [
    "The Much Dwindling United Grand Amalgamated Beekeeping, Dramatic, Horticultural, Morris,"
      + " Musical, Angling, Bowling and Bell-Ringing Society",
  ]
  expect ornaments(tab, ".club-card") == (2, 1)
}
