// All that has to be kept of a game: the town's number, and the motions that were carried.
import ./founding
import ./town { Motion, Town }

pub data Record { seed: u32, motions: List<Motion> = [] }

// A record can be edited by hand, so it's only believed as far as its first impossible motion.
pub fn Record.replay(self) -> Town {
  claim founding.found(@seed) returns _ and leads_to(founding.found(@seed), @motions, result)

  var replayed = founding.found(@seed)
  spec start = replayed
  for year, motion in @motions {
    invariant replayed.minutes.size == year
    invariant identical(start.after_all(@motions[..year]), some(replayed))

    replayed = replayed.after(motion) else break
  }

  replayed
}

// The year of the first impossible motion, or none if the record is sound.
pub fn Record.damaged_from(self) -> Int? {
  spec start = founding.found(@seed)
  claim (result is none) == (start.after_all(@motions) is not none)
  claim if result is some(year) {
    0 <= year - 1927 < @motions.size
      and start.after_all(@motions[..year - 1927]) is some(reached)
      and not reached.allows(@motions[year - 1927])
  }

  replayed = @replay()
  prove if start.after_all(@motions) is not none { replayed.minutes.size == @motions.size } by {
    goes_all_the_way(start, @motions, replayed)
  }

  if replayed.minutes.size < @motions.size { replayed.year() } else { none }
}

// The town has had these motions in order, up to the first that it doesn't allow.
pub spec fn leads_to(start: Town, motions: [Motion], reached: Town) -> Bool {
  years = reached.minutes.size
  start.minutes.is_empty()
    and years <= motions.size
    and identical(start.after_all(motions[..years]), some(reached))
    and (years == motions.size or not reached.allows(motions[years]))
}

pub fn Record.add(edit self, motion: Motion) {
  spec before = (old self).replay()
  claim succeeds == before.allows(motion)
  claim if fails { identical(self, old self) }
  claim @seed == old @seed
  claim if succeeds {
    identical(@motions, (old @motions)[..before.minutes.size] + [motion])
  }

  var current = @replay()
  current.carry(motion)
  @motions.truncate(current.minutes.size - 1)
  @motions.push(motion)
}

// The motion that Undo would take back.
pub fn Record.last_carried(self) -> Motion? {
  claim (result is none) == @replay().minutes.is_empty()

  @motions[..@replay().minutes.size].last()
}

pub fn Record.rescind(edit self) {
  claim @seed == old @seed
  claim identical(@motions, (old @motions)[..max(0, (old self).replay().minutes.size - 1)])

  @motions.truncate(max(0, @replay().minutes.size - 1))
}

// Saving a motion gives just the town that carrying it would, even if the record was damaged.
pub proof fn adding_takes_one_year(record: Record, motion: Motion, before: Town, now: Town) {
  require record.gives(before) and before.after(motion) is not none
  require added(record, motion) returns longer and longer.gives(now)
  claim identical(before.after(motion), some(now))

  (motions, years) = (added(record, motion).motions, before.minutes.size)

  // The new record begins with just the years that the old one replayed.
  prove identical(motions[..years + 1][..years], record.motions[..years])
  prove identical(founding.found(record.seed).after_all(motions), before.after(motion))
  goes_all_the_way(founding.found(record.seed), motions, now)
}

// Undo gives back exactly the town as it was before the last motion.
pub proof fn undo_gives_back_the_year_before(
  record: Record,
  motion: Motion,
  before: Town,
  now: Town,
) {
  require record.gives(before) and before.after(motion) is not none
  require added(record, motion) returns longer
    and rescinded(longer) returns _
    and rescinded(longer).gives(now)
  claim identical(now, before)

  (longer, years) = (added(record, motion), before.minutes.size)
  adding_takes_one_year(record, motion, before, longer.replay())
  prove identical(rescinded(longer).motions, record.motions[..years])
  goes_all_the_way(founding.found(record.seed), rescinded(longer).motions, now)
}

// However a record came to be, Undo takes back its last year and no more.
pub proof fn undo_takes_back_one_year(record: Record, before: Town, now: Town) {
  require record.gives(before)
  require rescinded(record) returns _ and rescinded(record).gives(now)

  spec years = before.minutes.size
  claim if years == 0 {
    identical(now, before)
  } else {
    identical(now.after(record.motions[years - 1]), some(before))
  }

  if years > 0 {
    prove identical(record.motions[..years][..years - 1], rescinded(record).motions)
  }

  goes_all_the_way(founding.found(record.seed), rescinded(record).motions, now)
}

// Adding back the motion that Undo took is never refused, and gives exactly the game that there
// was. A sound record comes back whole, so the same goes for any number of years.
pub proof fn redo_gives_back_the_game(record: Record, motion: Motion, before: Town, undone: Town) {
  require record.gives(before) and identical(record.last_carried(), some(motion))
  require rescinded(record) returns _ and rescinded(record).gives(undone)

  spec years = before.minutes.size
  claim undone.after(motion) is not none
  claim if added(rescinded(record), motion) returns redone {
    redone.seed == record.seed and identical(redone.motions, record.motions[..years])
  }

  claim if added(rescinded(record), motion) returns redone and redone.replay() returns now {
    identical(now, before)
  }

  undo_takes_back_one_year(record, before, undone)
  prove years > 0 and identical(motion, record.motions[years - 1])
  if added(rescinded(record), motion) returns redone and redone.replay() returns now {
    adding_takes_one_year(rescinded(record), motion, undone, now)
  }
}

pub spec fn Record.gives(self, expected: Town) -> Bool {
  @replay() returns _ and identical(@replay(), expected)
}

// A claim can't call a function that edits, so it calls these.
fn added(take record: Record, motion: Motion) -> Record {
  record.add(motion)
  record
}

fn rescinded(take record: Record) -> Record {
  record.rescind()
  record
}

// A replay doesn't stop short of motions that can all be carried.
proof fn goes_all_the_way(start: Town, motions: [Motion], reached: Town) {
  require leads_to(start, motions, reached) and start.after_all(motions) is not none
  claim identical(start.after_all(motions), some(reached))
}
