import ./playing

fn record_of(seed: u32) -> Record {
  var record = Record { seed }
  for minute in playing.finished_game(seed).minutes {
    record.add(Motion { first: minute.first.id, second: minute.second.id, terms: minute.terms })
  }

  record
}

test "a record that's saved and loaded replays to the same town" (seed: u32) {
  loaded = json.decode<Record>(json.encode(record_of(seed)))
  expect loaded.replay() == playing.finished_game(seed)
}

test "rescinding goes back a year at a time, and stops at the start" {
  var record = record_of(3)
  for earlier in reverse playing.random_game(3) {
    expect record.replay() == earlier
    record.rescind()
  }

  expect record.motions.is_empty()
}

test "a damaged record is played as far as it makes sense, and goes on from there" {
  var record = record_of(3)
  third = copy record.motions[2]
  record.motions[2].second = 99
  expect record.replay().minutes.size == 2
  record.add(third)
  expect record.replay() == playing.random_game(3)[3] and record.motions.size == 3
}
