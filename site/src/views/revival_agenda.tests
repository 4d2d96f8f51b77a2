import test_tabs { BrowserTab, css, wait }
import ../rules/playing { bee_blowers, bee_ringers }
import ./steps {
  bubbles, figures, forecast_in, lapsed, latest_minute, open_game, propose_revival, revive, tab_to,
}

with test_tabs

fn homecomings(tab: BrowserTab) -> List<Text> { tab.texts(css(".homecoming > p")) }

test "Wednesdays bring Mr Catchpole home" {
  tab = open_game(bee_ringers)
  propose_revival(tab, "Bee Ringers", "meeting on Wednesdays")
  expect tab.is_visible("They would meet on Tuesdays and Wednesdays by turns.")
  expect homecomings(tab) == ["The Real Bell Ringers would come home. Nobody holds out."]
  expect forecast_in(tab) == "1 would come home, and nobody would walk out."
  expect tab.count(css(".option")) == 0

  tab.click("Carry the motion")
  expect figures(tab) == ["8", "7", "13 of 51"] and not bubbles(tab).has("Real Bell Ringers")
  expect tab.texts(css(".minute h4"))[0] == "1928: A revival at the Bee Ringers"
  expect latest_minute(tab).contains("Mr Catchpole came home from the Real Bell Ringers.")
  tab.click("Bee Ringers")
  expect tab.is_visible("Meets on Tuesdays and Wednesdays by turns.")
  expect lapsed(tab)
    == ["Hoisting newcomers From the Bell Ringers. Cherished by nobody in other clubs."]
}

test "hoisting is credited to the Bell Ringers, and makes Mr Catchpole the Warden" {
  tab = open_game(bee_ringers)
  tab.click("Bee Ringers")
  expect tab.texts(css(".committee li"))[2] == "Miss Bellwether, Warden of the Smoker"
  tab.click("Revive hoisting newcomers")
  parts: List<Text> = ["Fumigating from the Bee Keepers", "hoisting from the Bell Ringers"]
  expect tab.texts(css(".reading .part")) == parts

  tab.click("Carry the motion")
  tab.click("Bee Ringers")
  expect tab.texts(css(".customs > div:nth-child(2) .part")) == parts
  expect tab.texts(css(".committee li"))[2] == "Mr Catchpole, Warden of the Smoker and Rope"
}

test "two clubs come home in one year" {
  tab = open_game("11-1.2.ffbf-8.3.fbffs")
  expect figures(tab) == ["8", "9", "12 of 51"]
  tab.click("Bee Players")
  expect lapsed(tab)[..2] == [
    "Meeting on Wednesdays From the Bell Ringers. Cherished by 5 people in other clubs.",
    "Dining to a full peal From the Bell Ringers. Cherished by 4 people in other clubs.",
  ]

  tab.click("Revive meeting on Wednesdays")
  expect homecomings(tab) == [
    "The Real Bell Ringers would come home. Nobody holds out.",
    "The Continuing Bee Ringers would come home. Nobody holds out.",
  ]
  expect forecast_in(tab) == "5 would come home, and nobody would walk out."
  tab.click("Carry the motion")
  expect figures(tab) == ["7", "7", "17 of 51"]
  tab.click("True Panto Players")
  expect tab.texts(css(".member b")) == ["Mrs Goodbody"]
}

test "one holdout keeps a whole club away" {
  tab = open_game("11-1.2.ffbf-8.3.fbfff")
  expect figures(tab) == ["8", "8", "14 of 51"]
  tab.click("Bee Players")
  expect lapsed(tab)
    .has("The title of Impresario From the Panto Players. Cherished by 3 people in other clubs.")
  tab.click("Revive the title of Impresario")
  expect tab.is_visible("The chair would be called Hivemaster-Captain-Impresario.")
  expect homecomings(tab)
    == ["The Continuing Panto Players would stay away. Mrs Peachey holds out."]
  expect forecast_in(tab) == "Nobody would come home, and nobody would walk out."

  tab.click("Carry the motion")
  expect figures(tab) == ["7", "8", "14 of 51"]
  tab.click("Bee Players")
  expect tab.texts(css(".committee li"))[0] == "Mrs Oddie, Hivemaster-Captain-Impresario"
}

test "a tradition that nobody elsewhere cherishes can be revived, and brings nobody home" {
  tab = open_game("{bee_ringers}-8.r.cn")
  propose_revival(tab, "Bee Ringers", "hoisting newcomers")
  expect tab.is_visible("Nobody in another club cherishes it.")
  expect forecast_in(tab) == "Nobody would come home, and nobody would walk out."

  tab.click("Carry the motion")
  expect latest_minute(tab)
    .ends_with("Nobody came home. The bunting was said to have been for something else.")
  expect figures(tab) == ["7", "7", "13 of 51"]
}

test "a club with three nights has to give one up" {
  tab = open_game(bee_blowers)
  expect figures(tab) == ["7", "6", "26 of 51"]
  propose_revival(tab, "Bee Blowers", "meeting on Wednesdays")
  expect tab.is_disabled("Carry the motion")
    and forecast_in(tab) == "Something must be given up first."
  expect homecomings(tab) == ["The Real Bell Ringers might come home. So far, nobody holds out."]
  expect tab.texts(css(".option b"))
    == ["Tuesdays", "Mondays", "market days"].map(it => "Give up meeting on {it}")
  expect tab.texts(css(".effect")) == ["Drives out 1", "Drives out nobody", "Drives out nobody"]
  expect tab.attribute(css(".tint-bowlers > .supporters"), "aria-label")
    == "Cherished by Mr Loam, Major Pym and Canon Trubshaw"

  tab.click("Give up meeting on Tuesdays")
  expect tab.is_visible("They would meet on Mondays, market days and Wednesdays by turns.")
  expect tab.texts(css(".member b")) == ["Miss Gosling"]
  expect forecast_in(tab) == "1 would come home, and 1 would walk out."
  tab.click("Carry the motion")
  expect figures(tab) == ["6", "6", "26 of 51"]
  expect tab.texts(css(".walkout"))[0]
    .starts_with("Miss Gosling walked out to form the Continuing Bee Blowers.")
  tab.click("Continuing Bee Blowers")
  expect tab.is_visible("Meets on Tuesdays, Mondays and market days by turns.")

  tab.click("Undo a year")
  propose_revival(tab, "Bee Blowers", "meeting on Wednesdays")
  tab.click("Give up meeting on Mondays")
  tab.click("Carry the motion")
  expect figures(tab) == ["6", "5", "27 of 51"]
}

test "how it would read isn't said until something is given up" {
  tab = open_game(bee_blowers)
  propose_revival(tab, "Bee Blowers", "meeting on Wednesdays")
  expect tab.texts(css(".reading > *"))
    == ["As it would then read", "That depends on what is given up."]
  tab.click("Give up meeting on Mondays")
  expect tab.texts(css(".reading p"))
    == ["They would meet on Tuesdays, market days and Wednesdays by turns."]
}

test "a revival that the whole club would desert can't be carried" {
  tab = open_game("{bee_blowers}-11.r.cnbn")
  propose_revival(tab, "Continuing Bee Blowers", "meeting on Wednesdays")
  tab.click("Give up meeting on Tuesdays")
  expect forecast_in(tab)
    == "None of the Continuing Bee Blowers would stay. Give up something else."
  expect tab.is_disabled("Carry the motion")
}

test "a club that could bear the result stays away if nobody in it cherishes the tradition" {
  tab = open_game("11-1.2.ffbf-8.3.fbffs-10.9.fbff")
  expect figures(tab) == ["7", "8", "13 of 51"]
  revive(tab, "United Bee Ringers", "the title of Impresario")
  expect figures(tab) == ["6", "7", "14 of 51"] and bubbles(tab).has("Continuing Bee Ringers")
  expect latest_minute(tab).contains("Mrs Goodbody came home from the True Panto Players.")
}

test "a revival that's withdrawn changes nothing, and its choice is forgotten" {
  tab = open_game(bee_blowers)
  saved = tab.stored(:local, "game")
  propose_revival(tab, "Bee Blowers", "meeting on Wednesdays")
  tab.click("Give up meeting on Mondays")
  if each(true, false) { tab.click("Withdraw") } else { tab.press("escape") }
  expect tab.count(css(".agenda")) == 0 and tab.stored(:local, "game") == saved
  propose_revival(tab, "Bee Blowers", "meeting on Wednesdays")
  expect tab.is_disabled("Carry the motion")
}

test "a revival can be made from the keyboard alone" {
  set_time_limit(60s)
  tab = open_game(bee_blowers)
  tab.press_in("Bee Blowers", "enter")
  tab_to(tab, "Revive meeting on Wednesdays")
  tab.press("enter")
  expect tab.is_focused(css(".agenda h2"))
  tab_to(tab, "Give up meeting on Tuesdays")
  tab.press("down")
  expect tab.is_checked("Give up meeting on Mondays")
  tab_to(tab, "Carry the motion")
  tab.press("enter")
  expect figures(tab) == ["6", "5", "27 of 51"]
}

test "on a phone, a revival fits, and its meeting begins where the eye is" {
  set_time_limit(60s)
  tab = open_game(bee_blowers)
  tab.resize(360, 740)
  tab.click("Bee Blowers")
  expect not tab.overflows_horizontally(css("html"))
  tab.click("Revive meeting on Wednesdays")
  wait(1s)
  expect 0.0 <= tab.bounding_box(css(".agenda h2")).y < 600.0
  tab.click("Give up meeting on Tuesdays")
  expect not tab.overflows_horizontally(css("html"))
  tab.click("Carry the motion")
  wait(1s)
  expect tab.bounding_box(css(".board")).y >= 0.0 and not tab.overflows_horizontally(css("html"))
  tab.click("Skip to the centenary")
  expect not tab.overflows_horizontally(css("html"))
}
