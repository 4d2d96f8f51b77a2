import ./playing

test "a record that's saved and loaded replays to the same town" (seed: u32) {
  loaded = json.decode<Record>(json.encode(playing.record_of(seed)))
  expect loaded.replay() == playing.finished_game(seed)
}

test "rescinding goes back a year at a time, and stops at the start" {
  var record = playing.record_of(3)
  for earlier in reverse playing.random_game(3) {
    expect record.replay() == earlier
    record.rescind()
  }

  expect record.motions.is_empty()
}

test "a damaged record is played as far as it makes sense, and goes on from there" {
  var record = playing.record_of(3)
  third = copy record.motions[2]
  record.motions[2].second = 99
  expect record.replay().minutes.size == 2
  record.add(third)
  expect record.replay() == playing.random_game(3)[3] and record.motions.size == 3
}
