import ./playing
import ./samples { deed, terms }

fn surviving_words(rulings: Rulings) -> List<Text> {
  surviving(samples.beekeepers(), samples.ringers(), rulings).map(it => it.words())
}

test "clubs clash over nights, titles, and parts that have the same role" {
  found = between(samples.beekeepers(), samples.ringers())
  expect found.map(it => it.topic) == [:night, :title, deed]
  expect found[2].outcome(:first).map(it => it.words()) == ["fumigating"]
  expect found[2].outcome(:both).map(it => it.words()) == ["fumigating", "hoisting"]
  expect between(samples.beekeepers(), samples.bowlers()).map(it => it.topic) == [:night, :title]
}

test "a club has no quarrel with its own traditions" {
  expect between(samples.ringers(), samples.ringers()).is_empty()
}

test "each ruling drops the loser's tradition alone" {
  expect surviving_words(terms(:first, :second, :both).rulings) == [
    "Tuesdays", "in veils", "fumigating", "toasting the queen bee",
    "Captain", "up the church tower", "hoisting", "to a full peal",
  ]
}

test "nothing is dropped without a clash and a ruling on it" {
  var rulings = Rulings()
  expect surviving_words(rulings).size == 10
  rulings[:part(:club_night, :dress)] = :second
  expect surviving_words(rulings).size == 10
}

// The Lawn Keepers have a Skip, and the Bee Bowlers a Hivemaster-Skip.
test "ways that are put in order change places only with each other" {
  lawn_keepers = playing.town_at("11-0.1.fbf").largest()
  bee_bowlers = playing.town_at("11-1.0.ffb").largest()
  expect on_topic(lawn_keepers.traditions, :title).map(it => it.words()) == ["Skip"]
  expect surviving(lawn_keepers, bee_bowlers, Map()).map(it => it.words()) == [
    "Mondays", "Hivemaster", "bowling", "in spotless whites", "in the pavilion",
    "Tuesdays", "in veils", "fumigating", "toasting the queen bee", "Skip",
  ]
}

test "where both clubs have all of a topic, the first one's order prevails" {
  one = playing.town_at("11-0.1.ffb").largest()
  other = playing.town_at("11-1.0.ffb").largest()
  expect on_topic(surviving(one, other, Map()), :title).map(it => it.words())
    == ["Skip", "Hivemaster"]
  expect on_topic(surviving(other, one, Map()), :title).map(it => it.words())
    == ["Hivemaster", "Skip"]
}
