import test_tabs { BrowserTab, css, open_tab, wait }
import ./steps {
  after_first_merger_under, figures, forecast_in, latest_minute, officers, officers_on_card,
  open_game, propose, propose_bees_and_bells, propose_revival, tab_to,
}

with test_tabs

const question = "Who takes the chair?"

// Those who are listed under "Whose copy?".
fn readers(tab: BrowserTab) -> List<Text> { tab.texts(css("nav option")) }

fn honours(tab: BrowserTab, reader: Str) -> List<Text> {
  tab.type("Whose copy?", reader)
  tab.texts(css(".bookplate li"))
}

test "a merger's meeting asks after the name, and lists both clubs' members" {
  tab = open_tab("/")
  propose(tab, "Bee Keepers", "Bell Ringers")
  expect tab.texts(css(".agenda h3"))[1..3] == ["The name", question]
  expect tab.texts(css(".agenda select > option:checked")) == ["Whoever cares most"]
  expect tab.count(css(".agenda option")) == 14
  expect tab.texts(css("optgroup[label='Bee Keepers'] option")) == [
    "Miss Bellwether", "Mrs Inchbald", "Mr Whipple", "Nurse Bunce", "Mrs Oddie", "Sergeant Okoro",
    "Miss Gosling",
  ]
  expect tab.texts(css("optgroup[label='Bell Ringers'] option"))
    == ["Mr Catchpole", "Mr Bagshaw", "Dr Ramsbottom", "Mrs Rumbold", "Mrs Mossop", "Major Voysey"]
}

test "a pick that's withdrawn or taken back is forgotten" {
  tab = open_tab("/")
  propose_bees_and_bells(tab)
  tab.type(question, "Mrs Rumbold")
  expect tab.value(question) == "16"
  if each(true, false) {
    tab.click("Withdraw")
    propose_bees_and_bells(tab)
  } else {
    tab.type(question, "Whoever cares most")
  }

  expect tab.value(question) == ""
  tab.click("Carry the motion")
  expect officers_on_card(tab, "Bee Ringers")
    == ["Mrs Oddie", "Nurse Bunce", "Miss Bellwether", "Mr Whipple"]
  tab.click("Skip to the centenary")
  expect tab.address() == "/?history=n11-11-1.2.ffbf"
  expect readers(tab).has("Mrs Oddie") and not readers(tab).has("Mrs Rumbold")
  expect not readers(tab).has("Mrs Inchbald")
}

test "whoever is picked is in the minute, on the card and in the history" {
  tab = after_first_merger_under("Mrs Rumbold")
  committee: List<Text> = ["Mrs Rumbold", "Nurse Bunce", "Miss Bellwether", "Mr Whipple"]
  expect figures(tab) == ["9", "8", "12 of 51"]
  expect tab.has_text(css(".minute"), "under Mrs Rumbold as Hivemaster-Captain")
  expect officers_on_card(tab, "Bee Ringers") == committee
  expect officers_on_card(tab, "Real Bell Ringers")[0] == "Mr Catchpole"

  tab.click("Skip to the centenary")
  expect honours(tab, "Mrs Rumbold") == ["Hivemaster-Captain, to the Bee Ringers"]
  expect officers(tab) == committee and tab.has_text(css(".annals"), "Mrs Rumbold raised the")
  expect honours(tab, "Mrs Oddie") == ["Hivemaster, to the Bee Keepers"]
}

test "picking the Keeper leaves that office to the next in line" {
  tab = after_first_merger_under("Nurse Bunce")
  expect officers_on_card(tab, "Bee Ringers")
    == ["Nurse Bunce", "Mrs Inchbald", "Miss Bellwether", "Mr Whipple"]
  tab.click("Skip to the centenary")
  expect readers(tab).has("Mrs Inchbald")
}

test "a merger can't be carried under someone who would walk out of it" {
  tab = open_tab("/")
  propose_bees_and_bells(tab)
  tab.type(question, "Mr Catchpole")
  expect tab.is_disabled("Carry the motion")
  expect forecast_in(tab) == "Mr Catchpole would walk out, and so can't take the chair."

  tab.click("Hoisting")
  tab.click("Carry the motion")
  expect officers_on_card(tab, "Bee Ringers")[0] == "Mr Catchpole"
}

test "a revival doesn't ask, and the chair is kept as one honour" {
  tab = after_first_merger_under("Mrs Rumbold")
  propose_revival(tab, "Bee Ringers", "hoisting newcomers")
  expect not tab.is_visible(question)
  tab.click("Carry the motion")
  expect figures(tab) == ["8", "7", "13 of 51"]
  expect officers_on_card(tab, "Bee Ringers")
    == ["Mrs Rumbold", "Nurse Bunce", "Mr Catchpole", "Mr Whipple"]
  tab.click("Skip to the centenary")
  expect honours(tab, "Mrs Rumbold") == ["Hivemaster-Captain, to the Bee Ringers"]
}

// The Bee Blowers' chair is called Maestro, and Miss Thring is the first of two who care for that.
test "a chair who walks out at a revival loses the pick, and doesn't get it back by coming home" {
  set_time_limit(60s)
  tab = open_game("11-1.2.ffbf-8.0.fbf-10.7.fbs.12")
  expect officers_on_card(tab, "Bee Blowers")[0] == "Miss Gosling"
  propose_revival(tab, "Bee Blowers", "meeting on Wednesdays")
  tab.click("Give up meeting on Tuesdays")
  tab.click("Carry the motion")
  expect tab.texts(css(".walkout"))[0].starts_with("Miss Gosling walked out")
  expect officers_on_card(tab, "Bee Blowers")[0] == "Miss Thring"

  propose_revival(tab, "Bee Blowers", "meeting on Tuesdays")
  tab.click("Give up meeting on Mondays")
  tab.click("Carry the motion")
  expect latest_minute(tab).contains("Miss Gosling came home")
  expect officers_on_card(tab, "Bee Blowers")[0] == "Miss Thring"
}

test "the pick ends at the next merger, which may have its own" {
  set_time_limit(60s)
  tab = after_first_merger_under("Mrs Rumbold")
  for (pick, chair) in [(none, "Mrs Oddie"), (some("Major Pym"), "Major Pym")] {
    propose(tab, "Bee Ringers", "Lawn Bowlers", choices: [
      "Tuesdays and Mondays by turns",
      "Hivemaster-Captain",
    ])
    if pick is some(name) { tab.type(question, name) }
    tab.click("Carry the motion")
    expect figures(tab) == ["8", "7", "18 of 51"]
    expect officers_on_card(tab, "Bee Bowlers")
      == ["{chair}", "Mr Loam", "Mr Lovibond", "Canon Trubshaw"]

    tab.click("Skip to the centenary")
    expect honours(tab, "Mrs Rumbold") == ["Hivemaster-Captain, to the Bee Ringers"]
    tab.click("Go to the game")
    tab.click("Undo a year")
  }
}

test "a chair can be picked from the keyboard, on a phone's screen" {
  set_time_limit(60s)
  tab = open_tab("/")
  tab.resize(360, 740)
  propose_bees_and_bells(tab)
  tab_to(tab, question)
  wait(1s)
  box = tab.bounding_box(question)
  expect box.y >= 0.0 and box.y + box.height <= tab.bounding_box(css(".agenda footer")).y
  expect not tab.overflows_horizontally(css("html"))

  tab.press("down")
  tab_to(tab, "Carry the motion")
  tab.press("enter")
  expect officers_on_card(tab, "Bee Ringers")[0] == "Miss Bellwether"
}
