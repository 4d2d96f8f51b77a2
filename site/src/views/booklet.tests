import test_tabs { css, open_tab }
import ../rules/playing { bee_ringers }
import ./steps { open_game, revive }

with test_tabs

test "officers' titles and the quiet years name a club's props in the order that it has them" {
  tab = open_tab("/?history=n29-11-1.2.ffbf-0.9.fsb-8.10.fbss")
  expect tab.texts(css(".committee li")) == [
    "Major Grubb, Skip-Captain",
    "Mr Loam, Keeper of the Veils, Ladder and Woods",
    "Mr Lovibond, Warden of the Starch and Rope",
    "Canon Trubshaw, Steward of the Mead, Earplugs and Urn",
  ]

  expect tab.texts(css(".annals b")) == ["1943", "1953", "1969", "1984", "2000", "2020"]
  annals = tab.texts(css(".annals li"))
  expect annals[0].starts_with("1943 The Woods went to help the war effort")
  expect annals[3]
    == "1984 The Great Inquiry into the missing Rope ended in Mr Lovibond's airing cupboard."
}

test "a game of no years has a history, without the chapters that would be empty" {
  tab = open_tab("/?history=n2-11")
  expect tab.texts(css("h1")) == ["A Hundred Years of The Brass Blowers"]
  expect tab.has_text(css(".verdict"), "The Brass Blowers hold 8 of the town's 51 members.")
  expect tab.texts(css(".bookplate h2")) == ["Miss Thring"]
  expect tab.texts(css(".chapter > h2")) == [
    "Foreword", "Our Customs Explained", "The Present Committee", "How We All Came to Be Related",
    "The Quiet Years", "Bodies We Do Not Discuss",
  ]
  expect tab.count(css(".rivals li")) == 7
}

test "the history tells a revival, and mourns only what's still lapsed" {
  tab = open_game(bee_ringers)
  revive(tab, "Bee Ringers", "hoisting newcomers")
  tab.click("Skip to the centenary")
  expect tab.texts(css(".bookplate li"))
    == ["Hivemaster, to the Bee Keepers", "Hivemaster-Captain, to the Bee Ringers"]

  tab.type("Whose copy?", "Mr Catchpole")
  expect tab.texts(css("h1")) == ["A Hundred Years of The Bee Ringers"]
  expect tab.texts(css(".minute h4"))
    == ["1927: The Bee Ringers", "1928: A revival at the Bee Ringers"]
  expect tab.texts(css(".walkout"))[0].starts_with("Mr Catchpole walked out")
  expect tab.texts(css(".lapsed li")) == ["Meeting on Wednesdays Bell Ringers"]
}
