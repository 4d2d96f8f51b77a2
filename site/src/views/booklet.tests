import test_tabs { BoundingBox, BrowserTab, css, open_tab, wait }
import ../rules/playing { bee_ringers }
import ./steps { open_first_history, open_game, revive }

with test_tabs

test "the history is of the largest club, and goes first to its chair" {
  tab = open_first_history()
  expect tab.texts(css("h1")) == ["A Hundred Years of The Bee Ringers"]
  expect tab.has_text(css(".verdict"), "The Bee Ringers hold 12 of the town's 51 members.")
  expect tab.texts(css(".cover .motto")) == ["Through Industry to Clamour"]
  expect tab.attribute(css(".cover svg.club-badge"), "aria-label")
    == "A badge with the arms of the Bee Keepers and Bell Ringers"
  expect tab.texts(css(".bookplate h2")) == ["Mrs Oddie"]
  expect tab.texts(css(".bookplate li"))
    == ["Hivemaster, to the Bee Keepers", "Hivemaster-Captain, to the Bee Ringers"]
  expect tab.texts(css(".lapsed li"))
    == ["Meeting on Wednesdays Bell Ringers", "Hoisting newcomers Bell Ringers"]
  expect tab.count(css(".rivals li")) == 7
}

test "the chapters are about the reader's club, and not the largest" {
  tab = open_first_history()
  tab.type("Whose copy?", "Mr Catchpole")
  expect tab.texts(css(".customs .part .words"))
    == ["up the church tower", "Hoisting", "to a full peal"]
  expect tab.texts(css(".committee li")) == [
    "Mr Catchpole, Captain",
    "Mr Catchpole, Keeper of the Ladder",
    "Mr Catchpole, Warden of the Rope",
    "Mr Catchpole, Steward of the Earplugs",
  ]
  expect tab.texts(css(".minute h4")) == ["1927: The Bee Ringers"]
  expect tab.texts(css(".rivals li > b"))[6] == "The Bee Ringers"
  expect tab.texts(css(".rivals li"))[6]
    .ends_with("12 members, last seen meeting in veils up the church tower.")
}

test "the dotted thread is the reader's own" {
  tab = open_first_history()

  // The threads come in order of id, after one line for the year, and Mrs Oddie's id is 10.
  thread = tab.attribute(css(".thread:nth-of-type(12)"), "d")
  expect thread is not none and tab.attribute(css(".marked"), "d") == thread
}

test "officers' titles and the quiet years name a club's props in the order that it has them" {
  tab = open_tab("/?history=n29-11-1.2.ffbf-0.9.fsb-8.10.fbss")
  expect tab.texts(css(".committee li")) == [
    "Major Grubb, Skip-Captain",
    "Mr Loam, Keeper of the Veils, Ladder and Woods",
    "Mr Lovibond, Warden of the Starch and Rope",
    "Canon Trubshaw, Steward of the Mead, Earplugs and Urn",
  ]

  expect tab.texts(css(".annals b")) == ["1943", "1953", "1969", "1984", "2000", "2020"]
  annals = tab.texts(css(".annals li"))
  expect annals[0].starts_with("1943 The Woods went to help the war effort")
  expect annals[3]
    == "1984 The Great Inquiry into the missing Rope ended in Mr Lovibond's airing cupboard."
}

test "a game of no years has a history, without the chapters that would be empty" {
  tab = open_tab("/?history=n2-11")
  expect tab.texts(css("h1")) == ["A Hundred Years of The Brass Blowers"]
  expect tab.has_text(css(".verdict"), "The Brass Blowers hold 8 of the town's 51 members.")
  expect tab.texts(css(".bookplate h2")) == ["Miss Thring"]
  expect tab.texts(css(".chapter > h2")) == [
    "Foreword", "Our Customs Explained", "The Present Committee", "How We All Came to Be Related",
    "The Quiet Years", "Bodies We Do Not Discuss",
  ]
  expect tab.count(css(".rivals li")) == 7
}

test "the history tells a revival, and mourns only what's still lapsed" {
  tab = open_game(bee_ringers)
  revive(tab, "Bee Ringers", "hoisting newcomers")
  tab.click("Skip to the centenary")
  expect tab.texts(css(".bookplate li"))
    == ["Hivemaster, to the Bee Keepers", "Hivemaster-Captain, to the Bee Ringers"]

  tab.type("Whose copy?", "Mr Catchpole")
  expect tab.texts(css("h1")) == ["A Hundred Years of The Bee Ringers"]
  expect tab.texts(css(".minute h4"))
    == ["1927: The Bee Ringers", "1928: A revival at the Bee Ringers"]
  expect tab.texts(css(".walkout"))[0].starts_with("Mr Catchpole walked out")
  expect tab.texts(css(".lapsed li")) == ["Meeting on Wednesdays Bell Ringers"]
}

test "a family tree that's zoomed in is printed whole, without its buttons" {
  tab = open_first_history()
  tab.click("Zoom in")
  tab.set_printing(true)
  wait(1s)
  expect tab.bounding_box(css(".family-tree [role=img]")).width
    == tab.bounding_box(css(".family-tree")).width
  expect not tab.is_visible("Zoom in")
}

// Where each part of the history would be on paper.
fn printout(tab: BrowserTab) -> List<BoundingBox> {
  tab.set_printing(true)
  wait(1s)
  controls = css("a, button, select")
  expect not tab.is_visible(controls)
  boxes = tab.bounding_boxes(css(".cover, .bookplate, .chapter, .knot, .thread"))
  top = boxes[0].y
  tab.set_printing(false)
  expect tab.is_visible(controls)
  boxes.map(box => BoundingBox { ..box, y: (box.y - top).round(), height: box.height.round() })
}

test "a printout has no controls, and is the same whatever was done to read it on the screen" {
  set_time_limit(120s)
  tab = open_tab("/?history={playing.perfect_game}")
  tab.resize(each(390, 1200), 800)
  untouched = printout(tab)
  for key in ["+", "+", "left", "down", "-"] {
    tab.press_in(css(".zoomable-frame"), key)
    expect printout(tab) == untouched
  }

  tab.click("Copy link")
  expect printout(tab) == untouched
}

// The window stands in for what's inside the margins of A4 and Letter, upright and in landscape.
test "a printed cover is no taller than its page, and all of it is inside its border" {
  set_time_limit(120s)
  tab = open_tab("/?history={each(playing.perfect_game, "11-1.2.ffbf")}")
  tab.set_printing(true)
  for (width, height) in [(717, 1045), (1045, 717), (739, 979), (979, 739), (930, 602)] {
    tab.resize(width, height)
    cover = tab.bounding_box(css(".cover"))
    expect cover.y + cover.height <= F64(height)

    // The border is 1.1rem in from the edge.
    var top = cover.y + 24.0
    for box in tab.bounding_boxes(css(".cover > *")) {
      expect box.y >= top and box.height > 0.0
      expect box.x >= cover.x + 24.0 and box.x + box.width <= cover.x + cover.width - 24.0
      top = box.y + box.height
    }

    expect top <= cover.y + cover.height - 24.0
  }
}
