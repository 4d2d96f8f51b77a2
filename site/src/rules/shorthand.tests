import ./playing

test "a game reads back from its shorthand" (seed: u32) {
  expect read_game(write(playing.record_of(seed))) == playing.finished_game(seed)
}

test "a ruling that was never needed is left out of a link, and changes nothing" (seed: u32) {
  var record = playing.record_of(seed)
  for i, minute in record.replay().minutes {
    for topic in minute.society.traditions.map(it => it.topic()) {
      if not minute.terms.rulings.has(topic) { record.motions[i].terms.rulings[topic] = :second }
    }
  }

  expect record.replay().clubs == playing.finished_game(seed).clubs
  expect write(record) == write(playing.record_of(seed))
}

// Links that have been sent, and games that have been saved, rely on this never changing.
test "everyone in Much Dwindling can be brought into one society" {
  played = read_game(playing.perfect_game) else panic("it's a legal game")
  expect played.name == "Much Dwindling"
  expect played.clubs.map(it => (it.label(), it.members.size)) == [("United Bee Players", 51)]
}

test "a link that's mangled or cheats isn't read" {
  expect read_game("11-1.2.ffbf") is not none
  for text in [
    "", "x", "-1", "4294967296", "11-", "11-1.2", "11-1.2.ffb", "11-1.2.ffbff", "11-1.2.bfbf",
    "11-1.2.fféf", "11-1.1.f", "11-1.9.ffbf", "11-1.2.fbbb",
  ] {
    expect read_game(text) is none and read_game(envelope.seal(text)) is none
  }
}

test "a link is read only if its envelope gives its true length" {
  expect read_game("n11-11-1.2.ffbf") == read_game("11-1.2.ffbf")
  for text in ["n", "n11", "n11-", "n11-11", "n2-11-1.2.ffbf", "n-11", "n6-n2-11"] {
    expect read_game(text) is none
  }
}
