import test_tabs { BrowserTab, css, open_blank_tab, open_tab }
import ../rules/playing
import ./steps {
  after_first_merger_under, officers, open_first_history, play_two_years, unite_by_revival,
}

with test_tabs

test "each veteran gets their own club's history, and it outlasts a reload" {
  tab = open_first_history()
  tab.type("Whose copy?", "Mr Catchpole")
  tab.reload()
  expect tab.texts(css("h1")) == ["A Hundred Years of The Real Bell Ringers"]
  expect tab.texts(css(".bookplate h2")) == ["Mr Catchpole"]
  expect tab.has_text(css("figcaption"), "The dotted one is Mr Catchpole.")
  expect tab.count(css(".cover .quarter")) == 1 and tab.count(css(".lapsed")) == 0
}

test "someone who never served has no copy, even by editing the address" {
  tab = open_first_history()
  bowlers = tab.texts(css("optgroup[label='Lawn Bowlers'] option"))
  expect bowlers == ["Mr Lovibond", "Mr Loam", "Canon Trubshaw", "Major Grubb"]
  tab.visit("{tab.address()}&reader=2")
  expect tab.texts(css(".bookplate h2")) == ["Mrs Oddie"]
}

test "choosing a copy keeps the focus, and adds no step for Back" {
  tab = open_first_history()
  tab.focus("Whose copy?")
  tab.type("Whose copy?", "Mr Catchpole")
  expect tab.is_focused("Whose copy?")
  expect copy_query(tab) == "?history=n11-11-1.2.ffbf&reader=13"
  tab.back()
  expect tab.is_visible("It is 1928. Pick two more bubbles.")
}

test "looking ahead doesn't end the game" {
  tab = open_first_history()
  tab.click("Go to the game")
  expect tab.is_visible("It is 1928. Pick two more bubbles.")
}

test "the copied link is the history's address" {
  tab = open_first_history()
  tab.click("Copy link")
  expect tab.is_visible("The link is copied.")
  link = tab.copied() else panic("nothing was copied")
  expect link.starts_with("http") and link.ends_with("/?history=n11-11-1.2.ffbf")
}

test "a friend's link shows their history, and leaves one's own game alone" {
  tab = open_first_history()
  tab.visit("/?history={playing.perfect_game}")
  expect tab.has_text(css(".verdict"), "A Perfect Union")
  expect tab.count(css(".cover .quarter")) == 8 and tab.count(css(".cover .crown")) == 1
  expect tab.count(css(".minute")) == 8 and tab.count(css(".rivals")) == 0
  tab.click("Go to the game")
  expect tab.texts(css(".minute h4")) == ["1927: The Bee Ringers"]
}

test "a broken link says so" {
  tab = open_tab("/?history=11-1.2.ff")
  expect tab.is_visible("These minutes are illegible")
  tab.click("Go to the game")
  expect tab.count(css(".bubble")) == 8
}

// The link that "Copy link" gives, from its query on.
fn copy_query(tab: BrowserTab) -> Text {
  tab.click("Copy link")
  link = tab.copied() else panic("nothing was copied")
  link[(link.find('?') else panic("it has no query"))..]
}

test "the Bee Bowlers' link is illegible wherever its game is cut short" {
  set_time_limit(120s)
  tab = open_tab("/")
  play_two_years(tab)
  tab.click("Skip to the centenary")
  query = copy_query(tab)

  friend = open_tab("/{query}", browser: "friend")
  expect friend.texts(css("h1")) == ["A Hundred Years of The Bee Bowlers"]
  for size in reverse "?history=".size + 1..query.size {
    friend.visit("/{query[..size]}")
    expect friend.texts(css("h1")) == ["These minutes are illegible"]
  }
}

test "a revival's link shows a friend the same history, and is illegible wherever it's cut" {
  set_time_limit(120s)
  tab = unite_by_revival()
  tab.click("Read the centenary history")
  link = tab.address()

  friend = open_blank_tab(browser: "friend")
  friend.visit(link)
  expect friend.has_text(css(".verdict"), "A Perfect Union")
  expect friend.texts(css("main")) == tab.texts(css("main"))
  for size in "/?history=".size + 1..link.size {
    friend.visit(link[..size])
    expect friend.texts(css("h1")) == ["These minutes are illegible"]
  }
}

test "a chair's link shows a friend the same, and is illegible wherever its game is cut" {
  set_time_limit(120s)
  tab = after_first_merger_under("Mrs Rumbold")
  tab.click("Skip to the centenary")
  tab.type("Whose copy?", "Mrs Oddie")
  tab.type("Whose copy?", "Mrs Rumbold")
  game = "/?history=n14-11-1.2.ffbf.16"
  expect tab.address() == "{game}&reader=16"

  friend = open_tab(tab.address(), browser: "friend")
  expect officers(friend) == ["Mrs Rumbold", "Nurse Bunce", "Miss Bellwether", "Mr Whipple"]
  expect friend.texts(css(".bookplate li")) == ["Hivemaster-Captain, to the Bee Ringers"]
  for size in "/?history=".size + 1..game.size {
    friend.visit(game[..size])
    expect friend.texts(css("h1")) == ["These minutes are illegible"]
  }
}

// The ways to be given a link to the Bee Ringers. A player may pass on one that they were sent.
type Giving = played | chosen_copy | passed_on | passed_on_chosen_copy | passed_on_by_hand

fn give_link(giving: Giving) -> Text {
  is_own = giving is :played | :chosen_copy
  tab = if is_own { open_first_history() } else { open_tab("/?reader=13&history=11-1.2.ffbf") }
  if giving is :chosen_copy | :passed_on_chosen_copy { tab.type("Whose copy?", "Mr Lovibond") }

  // Where the browser won't copy, the player is sent to the address bar.
  if giving is :passed_on | :passed_on_by_hand {
    copied = copy_query(tab)
    if giving == :passed_on { return "/{copied}" }
  }

  tab.address()
}

test "however a link is given and cut, it shows its own game or is illegible" {
  set_time_limit(120s)
  link = give_link(Giving.all[each(0..Giving.all.size)])
  (game, _) = link.cut('&')
  expect game.starts_with("/?history=")

  friend = open_blank_tab(browser: "friend")
  for size in "/?history=".size + 1..=link.size {
    friend.visit(link[..size])
    expect friend.is_visible("These minutes are illegible") == (size < game.size)
    if size >= game.size {
      expect friend.has_text(css(".verdict"), "The Bee Ringers hold 12 of the town's 51 members.")
    }
  }
}

test "links that have already been sent open as they always have" {
  (link, heading) = each(
    ("11-1.2.ffbf-8.0.ffb", "A Hundred Years of The Bee Bowlers"),
    ("11-1.2.ffbf", "A Hundred Years of The Bee Ringers"),
    ("11-1.2.ffbf&reader=13", "A Hundred Years of The Real Bell Ringers"),
    ("11-1.2.ffbf&reader=x", "A Hundred Years of The Bee Ringers"),
    ("11-1.2.ffbf-8.0", "These minutes are illegible"),
    ("", "The Amalgamated Society of Much Dwindling"),
  )

  tab = open_tab("/?history={link}")
  expect tab.texts(css("h1")) == [heading] and tab.address() == "/?history={link}"
}
