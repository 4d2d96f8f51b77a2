import json
import ./playing
import ./save { Save }

// Has the motion name a club that there never was.
fn spoil(edit motion: Motion) {
  match edit motion {
    :merger(it) => it.second = 99
    :revival(it) => it.club = 99
  }
}

test "a record that's saved and loaded replays to the same town" (
  seed: u32,
  revives: Bool,
  picks: Bool,
) {
  saved = playing.saved(playing.record_of(seed, revives: revives, picks: picks))
  expect json.decode<Save>(saved).record().replay()
    == playing.finished_game(seed, revives: revives, picks: picks)
}

test "rescinding goes back a year at a time, and stops at the start" {
  var record = playing.record_of(3)
  for earlier in reverse playing.random_game(3) {
    expect record.replay() == earlier
    record.rescind()
  }

  expect record.motions.is_empty()
}

test "a refused motion leaves even a damaged record as it was" {
  var record = playing.record_of(3)
  spoil(edit record.motions[2])
  before = copy record
  expect record.add(before.motions[0]) fails town.OutOfOrder.no_such_club
  expect record == before
}

test "rescinding a damaged record takes back the last year that was shown" {
  var record = playing.record_of(3)
  spoil(edit record.motions[2])
  record.rescind()
  expect record.replay() == playing.random_game(3)[1] and record.motions.size == 1
}

test "a damaged record is played as far as it makes sense, and goes on from there" {
  var record = playing.record_of(3)
  third = copy record.motions[2]
  spoil(edit record.motions[2])
  expect record.replay().minutes.size == 2
  record.add(third)
  expect record.replay() == playing.random_game(3)[3] and record.motions.size == 3
}

test "every year can be undone and added back, apart from any that were damaged" (
  seed: u32,
  revives: Bool,
  picks: Bool,
) {
  sound = playing.record_of(seed, revives: revives, picks: picks)
  var record = copy sound, undone = List<Motion>()
  record.motions.push(sound.motions[0])
  spoil(edit record.motions[sound.motions.size])
  while record.last_carried() is some(motion) {
    undone.push(motion)
    record.rescind()
  }

  expect record.motions.is_empty()
  for motion in reverse undone { record.add(motion) }
  expect record == sound
}

test "damage is dated by the first impossible motion, and any move mends it" (
  seed: u32,
  at: u8,
  revives: Bool,
) {
  var record = playing.record_of(seed, revives: revives)
  expect record.damaged_from() is none

  year = Int(at) % record.motions.size
  motion = copy record.motions[year]
  spoil(edit record.motions[year])
  record.motions.push(record.motions[year])
  expect record.damaged_from() == 1927 + year

  if each(true, false) { record.add(motion) } else { record.rescind() }
  expect record.damaged_from() is none
}
