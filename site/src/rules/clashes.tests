import ./samples

const deed = Topic.part(:initiation, :deed)

fn surviving_words(rulings: [(Topic, Ruling)]) -> List<Text> {
  kept = surviving(samples.beekeepers(), samples.ringers(), Map.of(rulings, it => it))
  kept.map(it => it.words())
}

test "clubs clash over nights, titles, and parts that have the same role" {
  found = between(samples.beekeepers(), samples.ringers())
  expect found.map(it => it.topic) == [:night, :title, deed]
  expect found[2].outcome(:first).map(it => it.words()) == ["fumigating"]
  expect found[2].outcome(:both).map(it => it.words()) == ["fumigating", "hoisting"]
  expect between(samples.beekeepers(), samples.bowlers()).map(it => it.topic) == [:night, :title]
}

test "a club has no quarrel with its own traditions" {
  expect between(samples.ringers(), samples.ringers()).is_empty()
}

test "each ruling drops the loser's tradition alone" {
  expect surviving_words([(:night, :first), (:title, :second), (deed, :both)]) == [
    "Tuesdays", "in veils", "fumigating", "toasting the queen bee",
    "Captain", "up the church tower", "hoisting", "to a full peal",
  ]
}

test "nothing is dropped without a clash and a ruling on it" {
  expect surviving_words([]).size == 10
  expect surviving_words([(:part(:club_night, :dress), :second)]).size == 10
}
