import test_tabs { BoundingBox, BrowserTab, css, open_blank_tab, open_tab, wait }
import ../rules/playing
import ./steps {
  after_first_merger_under, merge_bees_and_bells, officers, play_two_years, unite_by_revival,
}

with test_tabs

fn after_one_year() -> BrowserTab {
  tab = open_tab("/")
  merge_bees_and_bells(tab)
  tab.click("Skip to the centenary")
  tab
}

test "the history is of the largest club, and goes first to its chair" {
  tab = after_one_year()
  expect tab.texts(css("h1")) == ["A Hundred Years of The Bee Ringers"]
  expect tab.has_text(css(".verdict"), "The Bee Ringers hold 12 of the town's 51 members.")
  expect tab.texts(css(".cover .motto")) == ["Through Industry to Clamour"]
  expect tab.attribute(css(".cover svg.club-badge"), "aria-label")
    == "A badge with the arms of the Bee Keepers and Bell Ringers"
  expect tab.texts(css(".bookplate h2")) == ["Mrs Oddie"]
  expect tab.texts(css(".bookplate li"))
    == ["Hivemaster, to the Bee Keepers", "Hivemaster-Captain, to the Bee Ringers"]
  expect tab.texts(css(".lapsed li"))
    == ["Meeting on Wednesdays Bell Ringers", "Hoisting newcomers Bell Ringers"]
  expect tab.count(css(".rivals li")) == 7
}

test "each veteran gets their own club's history, and it outlasts a reload" {
  tab = after_one_year()
  tab.type("Whose copy?", "Mr Catchpole")
  tab.reload()
  expect tab.texts(css("h1")) == ["A Hundred Years of The Real Bell Ringers"]
  expect tab.texts(css(".bookplate h2")) == ["Mr Catchpole"]
  expect tab.has_text(css("figcaption"), "The dotted one is Mr Catchpole.")
  expect tab.count(css(".cover .quarter")) == 1 and tab.count(css(".lapsed")) == 0
}

test "someone who never served has no copy, even by editing the address" {
  tab = after_one_year()
  bowlers = tab.texts(css("optgroup[label='Lawn Bowlers'] option"))
  expect bowlers == ["Mr Lovibond", "Mr Loam", "Canon Trubshaw", "Major Grubb"]
  tab.visit("{tab.address()}&reader=2")
  expect tab.texts(css(".bookplate h2")) == ["Mrs Oddie"]
}

test "choosing a copy keeps the focus, and adds no step for Back" {
  tab = after_one_year()
  tab.focus("Whose copy?")
  tab.type("Whose copy?", "Mr Catchpole")
  expect tab.is_focused("Whose copy?")
  expect copy_query(tab) == "?history=n11-11-1.2.ffbf&reader=13"
  tab.back()
  expect tab.is_visible("It is 1928. Pick two more bubbles.")
}

test "looking ahead doesn't end the game" {
  tab = after_one_year()
  tab.click("Go to the game")
  expect tab.is_visible("It is 1928. Pick two more bubbles.")
}

test "the copied link is the history's address" {
  tab = after_one_year()
  tab.click("Copy link")
  expect tab.is_visible("The link is copied.")
  link = tab.copied() else panic("nothing was copied")
  expect link.starts_with("http") and link.ends_with("/?history=n11-11-1.2.ffbf")
}

test "a friend's link shows their history, and leaves one's own game alone" {
  tab = after_one_year()
  tab.visit("/?history={playing.perfect_game}")
  expect tab.has_text(css(".verdict"), "A Perfect Union")
  expect tab.count(css(".cover .quarter")) == 8 and tab.count(css(".cover .crown")) == 1
  expect tab.count(css(".minute")) == 8 and tab.count(css(".rivals")) == 0
  tab.click("Go to the game")
  expect tab.texts(css(".minute h4")) == ["1927: The Bee Ringers"]
}

test "a broken link says so" {
  tab = open_tab("/?history=11-1.2.ff")
  expect tab.is_visible("These minutes are illegible")
  tab.click("Go to the game")
  expect tab.count(css(".bubble")) == 8
}

// The link that "Copy link" gives, from its query on.
fn copy_query(tab: BrowserTab) -> Text {
  tab.click("Copy link")
  link = tab.copied() else panic("nothing was copied")
  link[(link.find('?') else panic("it has no query"))..]
}

test "the Bee Bowlers' link is illegible wherever its game is cut short" {
  set_time_limit(120s)
  tab = open_tab("/")
  play_two_years(tab)
  tab.click("Skip to the centenary")
  query = copy_query(tab)

  friend = open_tab("/{query}", browser: "friend")
  expect friend.texts(css("h1")) == ["A Hundred Years of The Bee Bowlers"]
  for size in reverse "?history=".size + 1..query.size {
    friend.visit("/{query[..size]}")
    expect friend.texts(css("h1")) == ["These minutes are illegible"]
  }
}

test "a revival's link shows a friend the same history, and is illegible wherever it's cut" {
  set_time_limit(120s)
  tab = unite_by_revival()
  tab.click("Read the centenary history")
  link = tab.address()

  friend = open_blank_tab(browser: "friend")
  friend.visit(link)
  expect friend.has_text(css(".verdict"), "A Perfect Union")
  expect friend.texts(css("main")) == tab.texts(css("main"))
  for size in "/?history=".size + 1..link.size {
    friend.visit(link[..size])
    expect friend.texts(css("h1")) == ["These minutes are illegible"]
  }
}

test "a chair's link shows a friend the same, and is illegible wherever its game is cut" {
  set_time_limit(120s)
  tab = after_first_merger_under("Mrs Rumbold")
  tab.click("Skip to the centenary")
  tab.type("Whose copy?", "Mrs Oddie")
  tab.type("Whose copy?", "Mrs Rumbold")
  game = "/?history=n14-11-1.2.ffbf.16"
  expect tab.address() == "{game}&reader=16"

  friend = open_tab(tab.address(), browser: "friend")
  expect officers(friend) == ["Mrs Rumbold", "Nurse Bunce", "Miss Bellwether", "Mr Whipple"]
  expect friend.texts(css(".bookplate li")) == ["Hivemaster-Captain, to the Bee Ringers"]
  for size in "/?history=".size + 1..game.size {
    friend.visit(game[..size])
    expect friend.texts(css("h1")) == ["These minutes are illegible"]
  }
}

// The ways to be given a link to the Bee Ringers. A player may pass on one that they were sent.
type Giving = played | chosen_copy | passed_on | passed_on_chosen_copy | passed_on_by_hand

fn give_link(giving: Giving) -> Text {
  is_own = giving is :played | :chosen_copy
  tab = if is_own { after_one_year() } else { open_tab("/?reader=13&history=11-1.2.ffbf") }
  if giving is :chosen_copy | :passed_on_chosen_copy { tab.type("Whose copy?", "Mr Lovibond") }

  // Where the browser won't copy, the player is sent to the address bar.
  if giving is :passed_on | :passed_on_by_hand {
    copied = copy_query(tab)
    if giving == :passed_on { return "/{copied}" }
  }

  tab.address()
}

test "however a link is given and cut, it shows its own game or is illegible" {
  set_time_limit(120s)
  link = give_link(Giving.all[each(0..Giving.all.size)])
  (game, _) = link.cut('&')
  expect game.starts_with("/?history=")

  friend = open_blank_tab(browser: "friend")
  for size in "/?history=".size + 1..=link.size {
    friend.visit(link[..size])
    expect friend.is_visible("These minutes are illegible") == (size < game.size)
    if size >= game.size {
      expect friend.has_text(css(".verdict"), "The Bee Ringers hold 12 of the town's 51 members.")
    }
  }
}

test "links that have already been sent open as they always have" {
  (link, heading) = each(
    ("11-1.2.ffbf-8.0.ffb", "A Hundred Years of The Bee Bowlers"),
    ("11-1.2.ffbf", "A Hundred Years of The Bee Ringers"),
    ("11-1.2.ffbf&reader=13", "A Hundred Years of The Real Bell Ringers"),
    ("11-1.2.ffbf&reader=x", "A Hundred Years of The Bee Ringers"),
    ("11-1.2.ffbf-8.0", "These minutes are illegible"),
    ("", "The Amalgamated Society of Much Dwindling"),
  )

  tab = open_tab("/?history={link}")
  expect tab.texts(css("h1")) == [heading] and tab.address() == "/?history={link}"
}

test "the chapters are about the reader's club, and not the largest" {
  tab = after_one_year()
  tab.type("Whose copy?", "Mr Catchpole")
  expect tab.texts(css(".customs .part .words"))
    == ["up the church tower", "Hoisting", "to a full peal"]
  expect tab.texts(css(".committee li")) == [
    "Mr Catchpole, Captain",
    "Mr Catchpole, Keeper of the Ladder",
    "Mr Catchpole, Warden of the Rope",
    "Mr Catchpole, Steward of the Earplugs",
  ]
  expect tab.texts(css(".minute h4")) == ["1927: The Bee Ringers"]
  expect tab.texts(css(".rivals li > b"))[6] == "The Bee Ringers"
  expect tab.texts(css(".rivals li"))[6]
    .ends_with("12 members, last seen meeting in veils up the church tower.")
}

test "the dotted thread is the reader's own" {
  tab = after_one_year()

  // The threads come in order of id, after one line for the year, and Mrs Oddie's id is 10.
  thread = tab.attribute(css(".thread:nth-of-type(12)"), "d")
  expect thread is not none and tab.attribute(css(".marked"), "d") == thread
}

test "a family tree that's zoomed in is printed whole, without its buttons" {
  tab = after_one_year()
  tab.click("Zoom in")
  tab.set_printing(true)
  wait(1s)
  expect tab.bounding_box(css(".family-tree [role=img]")).width
    == tab.bounding_box(css(".family-tree")).width
  expect not tab.is_visible("Zoom in")
}

// Where each part of the history would be on paper.
fn printout(tab: BrowserTab) -> List<BoundingBox> {
  tab.set_printing(true)
  wait(1s)
  controls = css("a, button, select")
  expect not tab.is_visible(controls)
  boxes = tab.bounding_boxes(css(".cover, .bookplate, .chapter, .knot, .thread"))
  top = boxes[0].y
  tab.set_printing(false)
  expect tab.is_visible(controls)
  boxes.map(box => BoundingBox { ..box, y: (box.y - top).round(), height: box.height.round() })
}

test "a printout has no controls, and is the same whatever was done to read it on the screen" {
  set_time_limit(120s)
  tab = open_tab("/?history={playing.perfect_game}")
  tab.resize(each(390, 1200), 800)
  untouched = printout(tab)
  for key in ["+", "+", "left", "down", "-"] {
    tab.press_in(css(".zoomable-frame"), key)
    expect printout(tab) == untouched
  }

  tab.click("Copy link")
  expect printout(tab) == untouched
}

// The window stands in for what's inside the margins of A4 and Letter, upright and in landscape.
test "a printed cover is no taller than its page, and all of it is inside its border" {
  set_time_limit(120s)
  tab = open_tab("/?history={each(playing.perfect_game, "11-1.2.ffbf")}")
  tab.set_printing(true)
  for (width, height) in [(717, 1045), (1045, 717), (739, 979), (979, 739), (930, 602)] {
    tab.resize(width, height)
    cover = tab.bounding_box(css(".cover"))
    expect cover.y + cover.height <= F64(height)

    // The border is 1.1rem in from the edge.
    var top = cover.y + 24.0
    for box in tab.bounding_boxes(css(".cover > *")) {
      expect box.y >= top and box.height > 0.0
      expect box.x >= cover.x + 24.0 and box.x + box.width <= cover.x + cover.width - 24.0
      top = box.y + box.height
    }

    expect top <= cover.y + cover.height - 24.0
  }
}
