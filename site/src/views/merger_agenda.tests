import test_tabs { BrowserTab, css, open_tab }
import ../rules/clashes { Ruling }
import ../rules/deadlock
import ../rules/merger { Terms }
import ./steps {
  figures, forecast_in, latest_minute, merge, merge_bees_and_bells, open_game, propose,
}

with test_tabs

// What each of these answers says that it would do.
fn effects(tab: BrowserTab, answers: [Str]) -> List<Text> {
  answers.flat_map(answer => tab.texts(css(".option:has([aria-label='{answer}']) .effect")))
}

test "bowlers and beekeepers end up bowling in veils" {
  tab = open_tab("/")
  propose(tab, "Lawn Bowlers", "Bee Keepers", choices: ["Mondays and Tuesdays by turns", "Skip"])
  expect tab.texts(css(".fusions .words"))[..2] == ["Bowling", "in veils"]
  expect forecast_in(tab) == "All 13 would stay."
  tab.click("The Bee Bowlers")
  tab.click("Carry the motion")

  tab.click("Bee Bowlers")
  expect tab.texts(css(".custom .part"))[..2]
    == ["Bowling from the Lawn Bowlers", "in veils from the Bee Keepers"]
  expect tab.is_visible("Meets on Mondays and Tuesdays by turns.")
  expect tab.texts(css(".member del")).size == 4
}

test "clubs with nothing in dispute can be merged at once, and nobody dissents" {
  tab = open_game("11-7.5.fbf-8.6.fsbss-10.r.dt-9.11.fbffs-13.r.jd")
  propose(tab, "United Brass Anglers", "True Brass Dancers")
  expect tab.texts(css(".agenda section"))[0]
    == "Matters in dispute There are none. The Secretary has checked twice."
  expect tab.texts(css(".names label"))
    == ["The United Brass Dancers", "The Reunited Brass Anglers"]
  expect forecast_in(tab) == "All 20 would stay."

  tab.click("Carry the motion")
  expect latest_minute(tab).ends_with(
    "under Mr Pettigrew as Maestro-Squire. There was no dissent, which some found suspicious."
  )
  expect figures(tab) == ["4", "7", "20 of 51"]
}

test "the agenda says what each ruling would cost, and who would go" {
  tab = open_tab("/")
  propose(tab, "Bee Keepers", "Bell Ringers")
  expect tab.texts(css("legend")) == [
    "1. When shall we meet?",
    "2. What is the chair called?",
    "3. The initiation: what is done?",
  ]
  expect forecast_in(tab) == "3 matters to settle." and tab.is_disabled("Carry the motion")
  expect tab.is_visible("Extraordinary General Meeting, 1927")
  expect tab.attribute(css(".keep-second:has([aria-label=Hoisting]) .supporters"), "aria-label")
    == "Cherished by Mr Catchpole and Mrs Rumbold"

  tab.click("Tuesdays")
  expect tab.texts(css(".effect"))[6..] == ["Drives out 1", "Drives out nobody", "The compromise"]
  tab.click("Fumigating")
  expect forecast_in(tab) == "1 matter to settle. So far, 1 would walk out."
  tab.click("Hivemaster")
  expect forecast_in(tab) == "12 would stay, and 1 would walk out."
  expect tab.texts(css(".member b")) == ["Mr Catchpole"]
  expect tab.texts(css(".member .patience")) == ["lost 5, can bear 4"]
  expect tab.texts(css(".member del")) == ["meeting on Wednesdays", "hoisting newcomers"]
}

test "the one compromise can be taken back and used elsewhere" {
  tab = open_tab("/")
  propose(tab, "Bee Keepers", "Bell Ringers", choices: ["Hivemaster-Captain"])
  expect tab.is_disabled("Fumigating and hoisting") and not tab.is_disabled("Hivemaster-Captain")
  tab.click("Captain")
  tab.click("Fumigating and hoisting")
  expect tab.is_disabled("Hivemaster-Captain") and tab.is_checked("Captain")
}

test "the other compromises say that it has been used, until it's taken back" {
  tab = open_tab("/")
  compromises: List<Str> = [
    "Tuesdays and Wednesdays by turns",
    "Hivemaster-Captain",
    "Fumigating and hoisting",
  ]
  propose(tab, "Bee Keepers", "Bell Ringers", choices: ["Hivemaster-Captain"])
  expect effects(tab, compromises)
    == ["Compromise already used", "The compromise", "Compromise already used"]
  tab.click("Captain")
  expect effects(tab, compromises) == List.filled(3, "The compromise")
}

test "a chair can't have four titles" {
  tab = open_tab("/")
  merge_bees_and_bells(tab)
  merge(tab, "Bee Ringers", "Lawn Bowlers", ["Tuesdays", "Hivemaster-Captain-Skip"])
  propose(tab, "Bee Bowlers", "Panto Players")
  expect tab.is_disabled("Hivemaster-Captain-Skip-Impresario")
    and tab.is_visible("Three is the limit")
}

test "a merger that one side would desert can't be carried" {
  tab = open_tab("/")
  merge_bees_and_bells(tab)
  propose(tab, "Bee Ringers", "Real Bell Ringers", choices: ["Tuesdays", "Fumigating"])
  expect forecast_in(tab) == "None of the Real Bell Ringers would stay. Give them something."
  expect tab.is_disabled("Carry the motion")
  tab.click("Fumigating and hoisting")
  expect forecast_in(tab) == "All 13 would stay."
}

test "a deserted side is named when it was picked first, too" {
  tab = open_tab("/")
  merge_bees_and_bells(tab)
  propose(tab, "Real Bell Ringers", "Bee Ringers", choices: ["Tuesdays", "Fumigating"])
  expect forecast_in(tab) == "None of the Real Bell Ringers would stay. Give them something."
  expect tab.is_disabled("Carry the motion")
}

test "a withdrawn motion changes nothing, and its rulings are forgotten" {
  tab = open_tab("/")
  propose(tab, "Bee Keepers", "Bell Ringers", choices: ["Tuesdays"])
  tab.click("Withdraw")
  expect tab.count(css(".bubble")) == 8
  propose(tab, "Bee Keepers", "Bell Ringers")
  expect not tab.is_checked("Tuesdays")
}

test "the title that's chosen is the title that the club gets" {
  tab = open_tab("/")
  merge_bees_and_bells(tab)
  merge(tab, "Lawn Bowlers", "Real Bell Ringers", ["Wednesdays", "Skip-Captain"])
  merge(tab, "Bee Ringers", "Lawn Ringers", [
    "Tuesdays and Wednesdays by turns",
    "Skip-Captain",
    "Hoisting",
  ])
  expect latest_minute(tab).contains("under Major Grubb as Skip-Captain.")

  tab.visit("/?history=n29-11-1.2.ffbf-0.9.fsb-8.10.fbss")
  tab.type("Whose copy?", "Major Grubb")
  expect tab.texts(css(".bookplate li")).has("Skip-Captain, to the United Bee Ringers")
  expect not tab.screen().contains("Captain-Skip")
}

test "a title that isn't in dispute isn't turned round" {
  tab = open_tab("/")
  merge_bees_and_bells(tab)
  merge(tab, "Real Bell Ringers", "Bee Ringers", ["Wednesdays and Tuesdays by turns", "Hoisting"])
  expect latest_minute(tab)
    .contains("on Wednesdays and Tuesdays by turns, under Mrs Oddie as Hivemaster-Captain.")
}

test "the nights that are chosen keep their order in the minute and the history" {
  tab = open_game("17302-7.0.fffs.48-8.r.ii-5.6.sbsss-3.12.sbsf")
  merge(tab, "Brass Fanciers", "Pigeon Masters", [
    "Half-days and pay days by turns",
    "Maestro-Marshal",
    "To a slow march",
    "On the bandstand",
    "In paper crowns",
  ])
  expect latest_minute(tab).contains("on half-days and pay days by turns")

  tab.click("Skip to the centenary")
  expect tab.texts(css(".foreword"))[0].contains("We meet on half-days and pay days by turns")
  expect not tab.screen().contains("pay days and half-days")
}

test "answers that drive someone out only between them each say that they help" {
  tab = open_tab("/")
  merge(tab, "Bee Keepers", "Brass Blowers", ["Tuesdays", "Maestro", "The Brass Keepers"])
  propose(tab, "Brass Keepers", "Bell Ringers")
  expect effects(tab, ["Wednesdays", "Hoisting"]) == ["Drives out 1", "Drives out 1"]

  for answer in ["Wednesdays", "Captain", "Hoisting"] { tab.click(answer) }
  expect effects(tab, ["Wednesdays", "Hoisting"]) == ["Helps drive out 1", "Helps drive out 1"]
  expect effects(tab, ["Tuesdays", "Maestro", "Captain", "Fumigating"])
    == List.filled(4, "Drives out nobody")
  expect tab.count(css(".effect.costly")) == 2
  expect forecast_in(tab) == "20 would stay, and 1 would walk out."
}

test "an answer can drive out some, and help to drive out others" {
  tab = open_tab("/")
  answers: List<Str> = ["Mondays", "Skip", "Bowling", "In spotless whites", "Aboard a punt"]
  propose(tab, "Lawn Bowlers", "Carp Anglers", choices: answers)
  expect effects(tab, answers) == [
    "Drives out 3, and helps drive out 1", "Drives out 4", "Drives out 2",
    "Drives out 1, and helps drive out 1", "Drives out nobody",
  ]
  expect forecast_in(tab) == "10 would stay, and 4 would walk out."
}

const no_terms = "These clubs can't be merged on any terms."

test "a meeting that no terms would save says so from the start, whatever is chosen" {
  (link, first, second) = each(
    ("11-0.2.fbs-7.3.fbss-9.8.fsbf-11.10.fsfs", "Continuing Brass Players", "True Brass Ringers"),
    ("11-7.3.ffbf-4.2.ffbf-9.8.fssf", "Continuing Marrow Ringers", "True Brass Players"),
  )

  tab = open_game(link)
  propose(tab, first, second)
  expect forecast_in(tab) == no_terms and tab.is_disabled("Carry the motion")
  for ruling in ["first", "second"] {
    for matter in 1..=tab.count(css(".clash")) {
      tab.click(css(".keep-{ruling} [name=matter-{matter}]"))
      expect forecast_in(tab) == no_terms and tab.is_disabled("Carry the motion")
    }
  }

  for name in tab.texts(css(".agenda option")) {
    tab.type("Who takes the chair?", name)
    expect forecast_in(tab) == no_terms and tab.is_disabled("Carry the motion")
  }
}

test "a meeting that only the compromise would save still asks for something" {
  tab = open_game("11-3.2.ffbs-8.4.fbfs")
  propose(tab, "Real Panto Players", "Continuing Panto Ringers")
  expect forecast_in(tab) == "1 matter to settle."
  tab.click("In rhyming couplets")
  expect forecast_in(tab) == "None of the Continuing Panto Ringers would stay. Give them something."
  tab.click(css(".keep-both input"))
  expect forecast_in(tab) == "All 2 would stay."
}

test "a meeting says that no terms will do exactly when the search finds none" {
  set_time_limit(120s)
  for (first, second) in deadlock.small_pairs() {
    rulings = Map.of(clashes.between(first, second), it => (it.topic, Ruling.first))
    for terms in [Terms {}, Terms { rulings }, Terms { chair: first.members[0].id }] {
      expect (forecast(MergerMeeting { first, second, terms }) == no_terms)
        == deadlock.is_deadlocked(first, second)
    }
  }
}
