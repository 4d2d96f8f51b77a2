// Revivals as the player sees them, in the games that the owner gave as cases.
import test_tabs { BrowserTab, css, open_blank_tab, open_tab, wait }
import ./steps {
  figures, forecast_in, latest_minute, merge_bees_and_bells, open_game, propose_revival, revive,
  tab_to,
}

with test_tabs

const bee_ringers = "11-1.2.ffbf"
const bee_blowers = "11-1.2.ffbf-8.0.fbf-10.7.fbs"

fn lapsed(tab: BrowserTab) -> List<Text> { tab.texts(css(".club-card .lapsed > span")) }

fn homecomings(tab: BrowserTab) -> List<Text> { tab.texts(css(".homecoming > p")) }

fn bubbles(tab: BrowserTab) -> List<Text> { tab.texts(css(".bubble .name")) }

test "a card lists its club's lapsed traditions, if it has any" {
  tab = open_game(bee_ringers)
  expect figures(tab) == ["9", "8", "12 of 51"]
  tab.click("Bee Ringers")
  expect lapsed(tab) == [
    "Meeting on Wednesdays From the Bell Ringers. Cherished by 1 person in other clubs.",
    "Hoisting newcomers From the Bell Ringers. Cherished by 1 person in other clubs.",
  ]

  for club in ["Real Bell Ringers", "Lawn Bowlers"] {
    tab.click("Close")
    tab.click(club)
    expect tab.is_visible("The {club}") and not tab.is_visible("Lapsed traditions")
    expect tab.is_visible("Now pick a second bubble to propose a merger.")
  }
}

test "Wednesdays bring Mr Catchpole home" {
  tab = open_game(bee_ringers)
  propose_revival(tab, "Bee Ringers", "meeting on Wednesdays")
  expect tab.is_visible("They would meet on Tuesdays and Wednesdays by turns.")
  expect homecomings(tab) == ["The Real Bell Ringers would come home. Nobody holds out."]
  expect forecast_in(tab) == "1 would come home, and nobody would walk out."
  expect tab.count(css(".option")) == 0

  tab.click("Carry the motion")
  expect figures(tab) == ["8", "7", "13 of 51"] and not bubbles(tab).has("Real Bell Ringers")
  expect tab.texts(css(".minute h4"))[0] == "1928: A revival at the Bee Ringers"
  expect latest_minute(tab).contains("Mr Catchpole came home from the Real Bell Ringers.")
  tab.click("Bee Ringers")
  expect tab.is_visible("Meets on Tuesdays and Wednesdays by turns.")
  expect lapsed(tab)
    == ["Hoisting newcomers From the Bell Ringers. Cherished by nobody in other clubs."]
}

test "hoisting is credited to the Bell Ringers, and makes Mr Catchpole the Warden" {
  tab = open_game(bee_ringers)
  tab.click("Bee Ringers")
  expect tab.texts(css(".committee li"))[2] == "Miss Bellwether, Warden of the Smoker"
  tab.click("Revive hoisting newcomers")
  parts: List<Text> = ["Fumigating from the Bee Keepers", "hoisting from the Bell Ringers"]
  expect tab.texts(css(".reading .part")) == parts

  tab.click("Carry the motion")
  tab.click("Bee Ringers")
  expect tab.texts(css(".customs > div:nth-child(2) .part")) == parts
  expect tab.texts(css(".committee li"))[2] == "Mr Catchpole, Warden of the Smoker and Rope"
}

test "two clubs come home in one year" {
  tab = open_game("11-1.2.ffbf-8.3.fbffs")
  expect figures(tab) == ["8", "9", "12 of 51"]
  tab.click("Bee Players")
  expect lapsed(tab)[..2] == [
    "Meeting on Wednesdays From the Bell Ringers. Cherished by 5 people in other clubs.",
    "Dining to a full peal From the Bell Ringers. Cherished by 4 people in other clubs.",
  ]

  tab.click("Revive meeting on Wednesdays")
  expect homecomings(tab) == [
    "The Real Bell Ringers would come home. Nobody holds out.",
    "The Continuing Bee Ringers would come home. Nobody holds out.",
  ]
  expect forecast_in(tab) == "5 would come home, and nobody would walk out."
  tab.click("Carry the motion")
  expect figures(tab) == ["7", "7", "17 of 51"]
  tab.click("True Panto Players")
  expect tab.texts(css(".member b")) == ["Mrs Goodbody"]
}

test "one holdout keeps a whole club away" {
  tab = open_game("11-1.2.ffbf-8.3.fbfff")
  expect figures(tab) == ["8", "8", "14 of 51"]
  tab.click("Bee Players")
  expect lapsed(tab)
    .has("The title of Impresario From the Panto Players. Cherished by 3 people in other clubs.")
  tab.click("Revive the title of Impresario")
  expect tab.is_visible("The chair would be called Hivemaster-Captain-Impresario.")
  expect homecomings(tab)
    == ["The Continuing Panto Players would stay away. Mrs Peachey holds out."]
  expect forecast_in(tab) == "Nobody would come home, and nobody would walk out."

  tab.click("Carry the motion")
  expect figures(tab) == ["7", "8", "14 of 51"]
  tab.click("Bee Players")
  expect tab.texts(css(".committee li"))[0] == "Mrs Oddie, Hivemaster-Captain-Impresario"
}

test "a club with three nights has to give one up" {
  tab = open_game(bee_blowers)
  expect figures(tab) == ["7", "6", "26 of 51"]
  propose_revival(tab, "Bee Blowers", "meeting on Wednesdays")
  expect tab.is_disabled("Carry the motion")
    and forecast_in(tab) == "Something must be given up first."
  expect homecomings(tab) == ["The Real Bell Ringers might come home. So far, nobody holds out."]
  expect tab.texts(css(".option b"))
    == ["Tuesdays", "Mondays", "market days"].map(it => "Give up meeting on {it}")
  expect tab.texts(css(".effect")) == ["Drives out 1", "Drives out nobody", "Drives out nobody"]
  expect tab.attribute(css(".tint-bowlers > .supporters"), "aria-label")
    == "Cherished by Mr Loam, Major Pym and Canon Trubshaw"

  tab.click("Give up meeting on Tuesdays")
  expect tab.is_visible("They would meet on Mondays, market days and Wednesdays by turns.")
  expect tab.texts(css(".member b")) == ["Miss Gosling"]
  expect forecast_in(tab) == "1 would come home, and 1 would walk out."
  tab.click("Carry the motion")
  expect figures(tab) == ["6", "6", "26 of 51"]
  expect tab.texts(css(".walkout"))[0]
    .starts_with("Miss Gosling walked out to form the Continuing Bee Blowers.")
  tab.click("Continuing Bee Blowers")
  expect tab.is_visible("Meets on Tuesdays, Mondays and market days by turns.")

  tab.click("Undo a year")
  propose_revival(tab, "Bee Blowers", "meeting on Wednesdays")
  tab.click("Give up meeting on Mondays")
  tab.click("Carry the motion")
  expect figures(tab) == ["6", "5", "27 of 51"]
}

test "a revival that the whole club would desert can't be carried" {
  tab = open_game("{bee_blowers}-11.r.cnbn")
  propose_revival(tab, "Continuing Bee Blowers", "meeting on Wednesdays")
  tab.click("Give up meeting on Tuesdays")
  expect forecast_in(tab)
    == "None of the Continuing Bee Blowers would stay. Give up something else."
  expect tab.is_disabled("Carry the motion")
}

test "a club that could bear the result stays away if nobody in it cherishes the tradition" {
  tab = open_game("11-1.2.ffbf-8.3.fbffs-10.9.fbff")
  expect figures(tab) == ["7", "8", "13 of 51"]
  revive(tab, "United Bee Ringers", "the title of Impresario")
  expect figures(tab) == ["6", "7", "14 of 51"] and bubbles(tab).has("Continuing Bee Ringers")
  expect latest_minute(tab).contains("Mrs Goodbody came home from the True Panto Players.")
}

test "a revival that's withdrawn changes nothing, and its choice is forgotten" {
  tab = open_game(bee_blowers)
  saved = tab.stored(:local, "game")
  propose_revival(tab, "Bee Blowers", "meeting on Wednesdays")
  tab.click("Give up meeting on Mondays")
  if each(true, false) { tab.click("Withdraw") } else { tab.press("escape") }
  expect tab.count(css(".agenda")) == 0 and tab.stored(:local, "game") == saved
  propose_revival(tab, "Bee Blowers", "meeting on Wednesdays")
  expect tab.is_disabled("Carry the motion")
}

test "the green, the register and the family tree follow those who move" {
  tab = open_game(bee_blowers)
  propose_revival(tab, "Bee Blowers", "meeting on Wednesdays")
  tab.click("Give up meeting on Tuesdays")
  expect tab.texts(css(".bubble:not([aria-hidden=true]) .name"))
    == ["Real Bell Ringers", "Bee Blowers"]
  expect tab.count(css(".board .tint-beekeepers[data-mood=leaving]")) == 1

  tab.click("Carry the motion")
  expect bubbles(tab)[4..] == ["Bee Blowers", "Continuing Bee Blowers"]
  expect tab.texts(css(".bubble .count"))[4..] == ["26 members", "1 member"]
  expect tab.count(css(".board .face")) == 51

  tab.click("Register")
  for (name, club) in [("Catchpole", "Bee Blowers"), ("Gosling", "Continuing Bee Blowers")] {
    tab.type("Search the register", name)
    expect tab.texts(css(".register tbody td"))[1] == "{club}"
  }

  tab.click("Family tree")
  expect tab.texts(css(".knot"))[..2].sorted() == ["Bee Blowers", "Continuing Bee Blowers"]
  expect tab.attribute(css(".family-tree [role=img]"), "aria-label")
    == "The threads of 51 people, running through 13 clubs"
}

test "the standing orders explain revivals" {
  expect open_tab("/").texts(css(".minute-book li"))[3].starts_with("A club may revive a tradition")
}

test "a revival can be made from the keyboard alone" {
  set_time_limit(60s)
  tab = open_game(bee_blowers)
  tab.press_in("Bee Blowers", "enter")
  tab_to(tab, "Revive meeting on Wednesdays")
  tab.press("enter")
  expect tab.is_focused(css(".agenda h2"))
  tab_to(tab, "Give up meeting on Tuesdays")
  tab.press("down")
  expect tab.is_checked("Give up meeting on Mondays")
  tab_to(tab, "Carry the motion")
  tab.press("enter")
  expect figures(tab) == ["6", "5", "27 of 51"]
}

test "on a phone, a revival fits, and its meeting begins where the eye is" {
  set_time_limit(60s)
  tab = open_game(bee_blowers)
  tab.resize(360, 740)
  tab.click("Bee Blowers")
  expect not tab.overflows_horizontally(css("html"))
  tab.click("Revive meeting on Wednesdays")
  wait(1s)
  expect 0.0 <= tab.bounding_box(css(".agenda h2")).y < 600.0
  tab.click("Give up meeting on Tuesdays")
  expect not tab.overflows_horizontally(css("html"))
  tab.click("Carry the motion")
  wait(1s)
  expect tab.bounding_box(css(".board")).y >= 0.0 and not tab.overflows_horizontally(css("html"))
  tab.click("Skip to the centenary")
  expect not tab.overflows_horizontally(css("html"))
}

test "the history tells a revival, and mourns only what's still lapsed" {
  tab = open_game(bee_ringers)
  revive(tab, "Bee Ringers", "hoisting newcomers")
  tab.click("Skip to the centenary")
  expect tab.texts(css(".bookplate li"))
    == ["Hivemaster, to the Bee Keepers", "Hivemaster-Captain, to the Bee Ringers"]

  tab.type("Whose copy?", "Mr Catchpole")
  expect tab.texts(css("h1")) == ["A Hundred Years of The Bee Ringers"]
  expect tab.texts(css(".minute h4"))
    == ["1927: The Bee Ringers", "1928: A revival at the Bee Ringers"]
  expect tab.texts(css(".walkout"))[0].starts_with("Mr Catchpole walked out")
  expect tab.texts(css(".lapsed li")) == ["Meeting on Wednesdays Bell Ringers"]
}

const marrow_bowlers = "11-6.1.fbs-2.3.ffsb-5.8.fbfs-9.10.fssfb-7.11.fssbf-4.12.fsssfb-14.0.fffbsf"

test "a card shows five lapsed traditions, and any others on request" {
  set_time_limit(60s)
  tab = open_game(marrow_bowlers)
  tab.click("Marrow Bowlers")
  first_five = lapsed(tab)
  expect first_five.size == 5
  expect first_five[0].starts_with("The title of Squire")
    and first_five[1].starts_with("Dining in ribbons")

  // They're folded away again whenever the card is opened.
  tab.click("14 more lapsed traditions")
  tab.click("Close")
  tab.click("Marrow Bowlers")
  expect lapsed(tab) == first_five

  tab.click("14 more lapsed traditions")
  expect lapsed(tab)[..5] == first_five
    and lapsed(tab).size == 19
    and Set.of(lapsed(tab)).size == 19
  last = tab.texts(css(".lapsed b"))[18]
  tab.click(css("details .lapsed:last-child button"))
  expect tab.texts(css(".agenda h2"))[0].lower_ascii()
    == "the marrow bowlers, on reviving {last.lower_ascii()}"
}

test "a card with just five lapsed traditions offers no more" {
  tab = open_game(bee_blowers)
  tab.click("Bee Blowers")
  expect lapsed(tab).size == 5 and tab.count(css(".club-card summary")) == 0
}

test "the other lapsed traditions can be reached from the keyboard, on a phone's screen" {
  set_time_limit(60s)
  tab = open_game(marrow_bowlers)
  tab.resize(360, 740)
  tab.press_in("Marrow Bowlers", "enter")
  tab_to(tab, "14 more lapsed traditions")
  tab.press("enter")
  expect not tab.overflows_horizontally(css("html"))
  tab.press("tab")
  expect tab.is_focused(css("details .lapsed:first-child button"))
}

fn unite_by_revival() -> BrowserTab {
  tab = open_game(marrow_bowlers)
  expect figures(tab) == ["3", "3", "49 of 51"]
  revive(tab, "Marrow Bowlers", "dining in ribbons")
  tab
}

test "a revival can end the game, and be undone, redone and reloaded" {
  set_time_limit(60s)
  tab = unite_by_revival()
  expect figures(tab) == ["2", "1", "51 of 51"] and tab.is_visible("A Perfect Union")
  minutes = tab.texts(css(".minute"))
  for name in ["Major Pargeter", "Mr Pettigrew"] { expect minutes[0].contains("{name} came home") }

  tab.click("Marrow Bowlers")
  expect not lapsed(tab).is_empty() and tab.count(css(".lapsed button, .prompt")) == 0

  tab.click("Undo a year")
  expect figures(tab) == ["3", "3", "49 of 51"]
  tab.click("Redo a year")
  tab.reload()
  expect figures(tab) == ["2", "1", "51 of 51"] and tab.texts(css(".minute")) == minutes
}

test "a revival's link shows a friend the same history, and is illegible wherever it's cut" {
  set_time_limit(120s)
  tab = unite_by_revival()
  tab.click("Read the centenary history")
  link = tab.address()

  friend = open_blank_tab(browser: "friend")
  friend.visit(link)
  expect friend.has_text(css(".verdict"), "A Perfect Union")
  expect friend.texts(css("main")) == tab.texts(css("main"))
  for size in "/?history=".size + 1..link.size {
    friend.visit(link[..size])
    expect friend.texts(css("h1")) == ["These minutes are illegible"]
  }
}

test "a save that revives another club's tradition is damaged from that year" {
  tab = open_tab("/")
  merge_bees_and_bells(tab)
  revive(tab, "Bee Ringers", "meeting on Wednesdays")
  save = tab.stored(:local, "game") else panic("it was saved")
  tab.store(:local, "game", save.replace(`"founder":"ringers"`, `"founder":"bowlers"`))
  tab.reload()
  expect figures(tab) == ["9", "8", "12 of 51"]
  expect tab.is_visible(
    "The saved minutes are damaged from 1928 on, so the game goes on from there."
  )
}

test "one tab's revival calls off another's, and both play on in one game" {
  (tab, other) = (open_game(bee_ringers), open_tab("/"))
  propose_revival(other, "Bee Ringers", "hoisting newcomers")
  revive(tab, "Bee Ringers", "meeting on Wednesdays")
  expect other.count(css(".agenda")) == 0 and figures(other) == ["8", "7", "13 of 51"]

  revive(other, "Bee Ringers", "hoisting newcomers")
  expect figures(tab) == ["7", "7", "13 of 51"]
  expect tab.texts(css(".minute")) == other.texts(css(".minute"))
}

test "a revival isn't carried in a game that has changed unheard" {
  tab = open_game(bee_ringers)
  earlier = tab.stored(:local, "game")
  revive(tab, "Bee Ringers", "meeting on Wednesdays")
  propose_revival(tab, "Bee Ringers", "hoisting newcomers")
  tab.store(:local, "game", earlier, is_heard: false)
  tab.click("Carry the motion")
  expect tab.is_visible("That wasn't done, because the game has changed in another tab.")
  expect tab.stored(:local, "game") == earlier and figures(tab) == ["9", "8", "12 of 51"]
}

test "a tradition that nobody elsewhere cherishes can be revived, and brings nobody home" {
  tab = open_game("{bee_ringers}-8.r.cn")
  propose_revival(tab, "Bee Ringers", "hoisting newcomers")
  expect tab.is_visible("Nobody in another club cherishes it.")
  expect forecast_in(tab) == "Nobody would come home, and nobody would walk out."

  tab.click("Carry the motion")
  expect latest_minute(tab)
    .ends_with("Nobody came home. The bunting was said to have been for something else.")
  expect figures(tab) == ["7", "7", "13 of 51"]
}

test "how it would read isn't said until something is given up" {
  tab = open_game(bee_blowers)
  propose_revival(tab, "Bee Blowers", "meeting on Wednesdays")
  expect tab.texts(css(".reading > *"))
    == ["As it would then read", "That depends on what is given up."]
  tab.click("Give up meeting on Mondays")
  expect tab.texts(css(".reading p"))
    == ["They would meet on Tuesdays, market days and Wednesdays by turns."]
}
