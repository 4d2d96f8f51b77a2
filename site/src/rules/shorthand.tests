import ./playing

test "a game reads back from its shorthand" (seed: u32, revives: Bool, picks: Bool) {
  expect read_game(write(playing.record_of(seed, revives: revives, picks: picks)))
    == playing.finished_game(seed, revives: revives, picks: picks)
}

test "a ruling that was never needed is left out of a link, and changes nothing" (seed: u32) {
  var record = playing.record_of(seed)
  for i, minute in playing.mergers_of(record.replay()) {
    for topic in minute.society.traditions.map(it => it.topic()) {
      if minute.terms.rulings.has(topic) { continue }
      if edit record.motions[i] is :merger(motion) { motion.terms.rulings[topic] = :second }
    }
  }

  expect record.replay().clubs == playing.finished_game(seed).clubs
  expect write(record) == write(playing.record_of(seed))
}

// Links that have been sent, and games that have been saved, rely on this never changing.
test "everyone in Much Dwindling can be brought into one society" {
  played = playing.town_at(playing.perfect_game)
  expect played.name == "Much Dwindling"
  expect played.clubs.map(it => (it.label(), it.members.size)) == [("United Bee Players", 51)]
}

test "a link that's mangled or cheats isn't read" {
  expect read_game("11-1.2.ffbf") is not none
  for text in [
    "", "x", "-1", "4294967296", "11-", "11-1.2", "11-1.2.ffb", "11-1.2.ffbff", "11-1.2.bfbf",
    "11-1.2.fféf", "11-1.1.f", "11-1.9.ffbf", "11-1.2.fbbb",
  ] {
    expect read_game(text) is none and read_game(envelope.seal(text)) is none
  }
}

test "a link is read only if its envelope gives its true length" {
  expect read_game("n11-11-1.2.ffbf") == read_game("11-1.2.ffbf")
  for text in ["n", "n11", "n11-", "n11-11", "n2-11-1.2.ffbf", "n-11", "n6-n2-11"] {
    expect read_game(text) is none
  }
}

test "a link to a revival that's mangled or against the rules isn't read" {
  for word in [
    "8.r", "8.r.", "8.r.c", "8.r.cnb", "8.r.cnbnb", "8.r.zn", "8.r.cz", "8.r.cnzz", "8.r.é",
    "r.r.cn", "1.r.cn", "9.r.cn", "8.r.an", "8.r.bn", "8.r.cnbn",
  ] {
    expect read_game("11-1.2.ffbf-{word}") is none
  }
}

// Person 0 is a bowler, and person 13 is Mr Catchpole, who walks out.
test "a link whose chair is mangled or against the rules isn't read" {
  expect read_game("11-1.2.ffbf.16-8.r.cn") is not none
  for ending in [".", ".x", ".16.", ".16.16", ".-1", ".51", ".0", ".13", "-8.r.cn.16"] {
    expect read_game("11-1.2.ffbf{ending}") is none
  }
}
