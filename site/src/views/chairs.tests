// Picking the chair as the player sees it, in the games that the owner gave as cases.
import test_tabs { BrowserTab, css, open_blank_tab, open_tab, wait }
import ./steps {
  figures, forecast_in, latest_minute, open_game, propose, propose_bees_and_bells, propose_revival,
  revive, tab_to,
}

with test_tabs

const question = "Who takes the chair?"
const under_mrs_rumbold = "11-1.2.ffbf.16"

fn propose_first_merger(tab: BrowserTab, chair: Str) {
  propose_bees_and_bells(tab)
  tab.type(question, chair)
}

fn after_first_merger(chair: Str) -> BrowserTab {
  tab = open_tab("/")
  propose_first_merger(tab, chair)
  tab.click("Carry the motion")
  tab
}

fn officers(tab: BrowserTab) -> List<Text> { tab.texts(css(".committee b")) }

fn officers_on_card(tab: BrowserTab, club: Str) -> List<Text> {
  tab.click(club)
  names = officers(tab)
  tab.click("Close")
  names
}

// Those who are listed under "Whose copy?".
fn readers(tab: BrowserTab) -> List<Text> { tab.texts(css("nav option")) }

fn honours(tab: BrowserTab, reader: Str) -> List<Text> {
  tab.type("Whose copy?", reader)
  tab.texts(css(".bookplate li"))
}

test "a merger's meeting asks after the name, and lists both clubs' members" {
  tab = open_tab("/")
  expect tab.texts(css(".minute-book li"))[4].starts_with("You may pick who takes the chair")
  propose(tab, "Bee Keepers", "Bell Ringers")
  expect tab.texts(css(".agenda h3"))[1..3] == ["The name", question]
  expect tab.texts(css(".agenda select > option:checked")) == ["Whoever cares most"]
  expect tab.count(css(".agenda option")) == 14
  expect tab.texts(css("optgroup[label='Bee Keepers'] option")) == [
    "Miss Bellwether", "Mrs Inchbald", "Mr Whipple", "Nurse Bunce", "Mrs Oddie", "Sergeant Okoro",
    "Miss Gosling",
  ]
  expect tab.texts(css("optgroup[label='Bell Ringers'] option"))
    == ["Mr Catchpole", "Mr Bagshaw", "Dr Ramsbottom", "Mrs Rumbold", "Mrs Mossop", "Major Voysey"]
}

test "a pick that's withdrawn or taken back is forgotten" {
  tab = open_tab("/")
  propose_first_merger(tab, "Mrs Rumbold")
  expect tab.value(question) == "16"
  if each(true, false) {
    tab.click("Withdraw")
    propose_bees_and_bells(tab)
  } else {
    tab.type(question, "Whoever cares most")
  }

  expect tab.value(question) == ""
  tab.click("Carry the motion")
  expect officers_on_card(tab, "Bee Ringers")
    == ["Mrs Oddie", "Nurse Bunce", "Miss Bellwether", "Mr Whipple"]
  tab.click("Skip to the centenary")
  expect tab.address() == "/?history=n11-11-1.2.ffbf"
  expect readers(tab).has("Mrs Oddie") and not readers(tab).has("Mrs Rumbold")
  expect not readers(tab).has("Mrs Inchbald")
}

test "whoever is picked is in the minute, on the card and in the history" {
  tab = after_first_merger("Mrs Rumbold")
  committee: List<Text> = ["Mrs Rumbold", "Nurse Bunce", "Miss Bellwether", "Mr Whipple"]
  expect figures(tab) == ["9", "8", "12 of 51"]
  expect tab.has_text(css(".minute"), "under Mrs Rumbold as Hivemaster-Captain")
  expect officers_on_card(tab, "Bee Ringers") == committee
  expect officers_on_card(tab, "Real Bell Ringers")[0] == "Mr Catchpole"

  tab.click("Skip to the centenary")
  expect honours(tab, "Mrs Rumbold") == ["Hivemaster-Captain, to the Bee Ringers"]
  expect officers(tab) == committee and tab.has_text(css(".annals"), "Mrs Rumbold raised the")
  expect honours(tab, "Mrs Oddie") == ["Hivemaster, to the Bee Keepers"]
}

test "picking the Keeper leaves that office to the next in line" {
  tab = after_first_merger("Nurse Bunce")
  expect officers_on_card(tab, "Bee Ringers")
    == ["Nurse Bunce", "Mrs Inchbald", "Miss Bellwether", "Mr Whipple"]
  tab.click("Skip to the centenary")
  expect readers(tab).has("Mrs Inchbald")
}

test "a merger can't be carried under someone who would walk out of it" {
  tab = open_tab("/")
  propose_first_merger(tab, "Mr Catchpole")
  expect tab.is_disabled("Carry the motion")
  expect forecast_in(tab) == "Mr Catchpole would walk out, and so can't take the chair."

  tab.click("Hoisting")
  tab.click("Carry the motion")
  expect officers_on_card(tab, "Bee Ringers")[0] == "Mr Catchpole"
}

test "a revival doesn't ask, and the chair is kept as one honour" {
  tab = after_first_merger("Mrs Rumbold")
  propose_revival(tab, "Bee Ringers", "hoisting newcomers")
  expect not tab.is_visible(question)
  tab.click("Carry the motion")
  expect figures(tab) == ["8", "7", "13 of 51"]
  expect officers_on_card(tab, "Bee Ringers")
    == ["Mrs Rumbold", "Nurse Bunce", "Mr Catchpole", "Mr Whipple"]
  tab.click("Skip to the centenary")
  expect honours(tab, "Mrs Rumbold") == ["Hivemaster-Captain, to the Bee Ringers"]
}

// The Bee Blowers' chair is called Maestro, and Miss Thring is the first of two who care for that.
test "a chair who walks out at a revival loses the pick, and doesn't get it back by coming home" {
  set_time_limit(60s)
  tab = open_game("11-1.2.ffbf-8.0.fbf-10.7.fbs.12")
  expect officers_on_card(tab, "Bee Blowers")[0] == "Miss Gosling"
  propose_revival(tab, "Bee Blowers", "meeting on Wednesdays")
  tab.click("Give up meeting on Tuesdays")
  tab.click("Carry the motion")
  expect tab.texts(css(".walkout"))[0].starts_with("Miss Gosling walked out")
  expect officers_on_card(tab, "Bee Blowers")[0] == "Miss Thring"

  propose_revival(tab, "Bee Blowers", "meeting on Tuesdays")
  tab.click("Give up meeting on Mondays")
  tab.click("Carry the motion")
  expect latest_minute(tab).contains("Miss Gosling came home")
  expect officers_on_card(tab, "Bee Blowers")[0] == "Miss Thring"
}

test "the pick ends at the next merger, which may have its own" {
  set_time_limit(60s)
  tab = after_first_merger("Mrs Rumbold")
  for (pick, chair) in [(none, "Mrs Oddie"), (some("Major Pym"), "Major Pym")] {
    propose(tab, "Bee Ringers", "Lawn Bowlers", choices: [
      "Tuesdays and Mondays by turns",
      "Hivemaster-Captain",
    ])
    if pick is some(name) { tab.type(question, name) }
    tab.click("Carry the motion")
    expect figures(tab) == ["8", "7", "18 of 51"]
    expect officers_on_card(tab, "Bee Bowlers")
      == ["{chair}", "Mr Loam", "Mr Lovibond", "Canon Trubshaw"]

    tab.click("Skip to the centenary")
    expect honours(tab, "Mrs Rumbold") == ["Hivemaster-Captain, to the Bee Ringers"]
    tab.click("Go to the game")
    tab.click("Undo a year")
  }
}

test "a pick outlasts Undo, Redo and a reload, and is the same in another tab" {
  tab = after_first_merger("Mrs Rumbold")
  other = open_tab("/")
  tab.click("Undo a year")
  expect figures(other) == ["10", "8", "8 of 51"]
  tab.click("Redo a year")
  expect officers_on_card(tab, "Bee Ringers")[0] == "Mrs Rumbold"
  expect officers_on_card(other, "Bee Ringers")[0] == "Mrs Rumbold"
  tab.reload()
  expect officers_on_card(tab, "Bee Ringers")[0] == "Mrs Rumbold"
}

test "a chair's link shows a friend the same, and is illegible wherever its game is cut" {
  set_time_limit(120s)
  tab = after_first_merger("Mrs Rumbold")
  tab.click("Skip to the centenary")
  tab.type("Whose copy?", "Mrs Oddie")
  tab.type("Whose copy?", "Mrs Rumbold")
  game = "/?history=n14-{under_mrs_rumbold}"
  expect tab.address() == "{game}&reader=16"

  friend = open_tab(tab.address(), browser: "friend")
  expect officers(friend) == ["Mrs Rumbold", "Nurse Bunce", "Miss Bellwether", "Mr Whipple"]
  expect friend.texts(css(".bookplate li")) == ["Hivemaster-Captain, to the Bee Ringers"]
  for size in "/?history=".size + 1..game.size {
    friend.visit(game[..size])
    expect friend.texts(css("h1")) == ["These minutes are illegible"]
  }
}

test "a save whose chair is a stranger or a leaver is damaged from that year" {
  tab = open_game(under_mrs_rumbold)
  save = tab.stored(:local, "game") else panic("it was saved")
  tab.store(:local, "game", save.replace(`"chair":16`, `"chair":` + each("0", "13")))
  tab.reload()
  expect figures(tab) == ["10", "8", "8 of 51"]
  expect tab.is_visible(
    "The saved minutes are damaged from 1927 on, so the game goes on from there."
  )
}

test "a chair can be picked from the keyboard, on a phone's screen" {
  set_time_limit(60s)
  tab = open_tab("/")
  tab.resize(360, 740)
  propose_bees_and_bells(tab)
  tab_to(tab, question)
  wait(1s)
  box = tab.bounding_box(question)
  expect box.y >= 0.0 and box.y + box.height <= tab.bounding_box(css(".agenda footer")).y
  expect not tab.overflows_horizontally(css("html"))

  tab.press("down")
  tab_to(tab, "Carry the motion")
  tab.press("enter")
  expect officers_on_card(tab, "Bee Ringers")[0] == "Miss Bellwether"
}
