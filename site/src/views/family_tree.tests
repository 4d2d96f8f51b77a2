import test_tabs { css, open_tab }
import ../rules/founding
import ./steps { merge_bees_and_bells }

with test_tabs

test "the family tree has a thread for each person, and a knot for each club there has been" {
  tab = open_tab("/")
  merge_bees_and_bells(tab)
  tab.click("Family tree")
  expect tab.count(css(".thread")) == 51 and tab.count(css(".thread.tint-ringers")) == 6
  expect tab.texts(css(".year")) == ["1927"]
  expect tab.texts(css(".knot"))[..2] == ["Bee Ringers", "Real Bell Ringers"]
  expect tab.count(css(".knot")) == 10
}

test "someone's thread can be found without a pointer" {
  tab = open_tab("/")
  merge_bees_and_bells(tab)
  tab.click("Family tree")
  expect tab.count(css(".marked")) == 0
  tab.type("Whose thread?", "Mr Catchpole")
  expect tab.has_text(css("figcaption"), "The dotted one is Mr Catchpole.")
  tab.type("Whose thread?", "Nobody's")
  expect tab.count(css(".marked")) == 0
}

test "anyone in the town can be chosen, and gets their own thread" {
  tab = open_tab("/")
  merge_bees_and_bells(tab)
  tab.click("Family tree")
  for person in founding.found(11).census() {
    // The threads come in order of id, after one line for the year.
    thread = ".thread:nth-of-type({person.id + 2})"
    tab.type("Whose thread?", person.name)
    expect tab.attribute(css(".marked"), "d") == tab.attribute(css(thread), "d")
  }
}

test "a chosen thread is let go in a town that hasn't got that person" {
  tab = open_tab("/")
  tab.click("Family tree")
  tab.type("Whose thread?", founding.found(11).census()[50].name)
  tab.click("New town")
  expect tab.texts(css(".masthead dd"))[2] == "8 of 50"
  expect tab.count(css(".marked")) == 0 and tab.value("Whose thread?") == ""
}
