// What it is for two games to be the same. A link holds only the rulings on matters in dispute,
// while a save could hold others too, so this shows that those others make no difference.
import ./business { Business }
import ./clashes { Rulings }
import ./clubs { Club }
import ./merger { Merger, Terms }
import ./names { Name }
import ./revival { Revival }
import ./town { MergerMotion, Motion, RevivalMotion, Town, every_club }
import ./traditions { Topic }

pub spec fn is_same_game(one: Town, other: Town) -> Bool {
  one.name == other.name
    and one.founding == other.founding
    and one.clubs == other.clubs
    and one.minutes.size == other.minutes.size
    and every year, minute in one.minutes { is_same_minute(minute, other.minutes[year]) }
}

pub spec fn is_same_minute(one: Business, other: Business) -> Bool {
  match (one, other) {
    (:merger(ours), :merger(theirs)) => is_same_merger(ours, theirs)
    (:revival(ours), :revival(theirs)) => ours == theirs
    else => false
  }
}

pub spec fn is_same_merger(one: Merger, other: Merger) -> Bool {
  one.first == other.first
    and one.second == other.second
    and one.society == other.society
    and one.splinters == other.splinters
    and are_same_terms(one.first, one.second, one.terms, other.terms)
}

pub spec fn are_same_terms(first: Club, second: Club, one: Terms, other: Terms) -> Bool {
  one.named_after == other.named_after and one.chair == other.chair and every topic: Topic {
    if clashes.is_clash(first, second, topic) { one.rulings.get(topic) == other.rulings.get(topic) }
  }
}

// The motion that this minute records.
pub spec fn is_motion_of(motion: Motion, minute: Business) -> Bool {
  match (motion, minute) {
    (:merger(asked), :merger(done)) => asked.first == done.first.id
      and asked.second == done.second.id
      and are_same_terms(done.first, done.second, asked.terms, done.terms)
    (:revival(asked), :revival(done)) => asked.club == done.club.id and asked.plan == done.plan
    else => false
  }
}

proof fn same_terms_keep_the_same(first: Club, second: Club, one: Terms, other: Terms) {
  require are_same_terms(first, second, one, other)
  claim clashes.surviving(first, second, one.rulings)
    == clashes.surviving(first, second, other.rulings)
  claim merger.can_merge(first, second, one) == merger.can_merge(first, second, other)

  clashes.only_clashes_count(first, second, one.rulings, other.rulings)
}

proof fn same_terms_merge_the_same(
  first: Club,
  second: Club,
  one: Terms,
  other: Terms,
  used: [Name],
) {
  require are_same_terms(first, second, one, other)
  claim if merger.merge(first, second, one, used) returns ours
      and merger.merge(first, second, other, used) returns theirs {
    is_same_merger(ours, theirs)
  }

  same_terms_keep_the_same(first, second, one, other)
}

// If one town has had a motion, then a town that's the same allows the same motion, and it leaves
// the two the same again.
pub proof fn same_games_stay_the_same(
  model: Town,
  carried: Motion,
  next: Town,
  follower: Town,
  motion: Motion,
) {
  require is_same_game(follower, model) and identical(model.after(carried), some(next))
  require next.minutes.last() is some(minute) and is_motion_of(motion, minute)
  claim follower.allows(motion)
  claim if follower.after(motion) is some(followed) { is_same_game(followed, next) }

  match (motion, carried, next.minutes[model.minutes.size]) {
    (:merger(ours), :merger(theirs), :merger(minute)) =>
      mergers_keep_up(model, theirs, next, minute, follower, ours)
    (:revival(ours), :revival(theirs), :revival(minute)) =>
      revivals_keep_up(model, theirs, next, minute, follower, ours)
    else => {}
  }
}

pub proof fn same_games_had_the_same_clubs(one: Town, other: Town) {
  require is_same_game(one, other)
  claim every_club(one.founding, one.minutes) == every_club(other.founding, other.minutes)

  flat_map_same(
    one.minutes,
    it => [it.society()] + it.splinters(),
    other.minutes,
    it => [it.society()] + it.splinters(),
  )
}

proof fn mergers_keep_up(
  model: Town,
  carried: MergerMotion,
  next: Town,
  minute: Merger,
  follower: Town,
  motion: MergerMotion,
) {
  require is_same_game(follower, model) and identical(model.after(:merger(carried)), some(next))
  require identical(next.minutes[model.minutes.size], :merger(minute))
  require is_motion_of(:merger(motion), :merger(minute))
  claim follower.allows(:merger(motion))
  claim if follower.after(:merger(motion)) is some(followed) { is_same_game(followed, next) }

  prove next.follows_merger(model, carried, minute)
  prove merger.can_merge(minute.first, minute.second, carried.terms)

  same_terms_keep_the_same(minute.first, minute.second, motion.terms, carried.terms)
  prove follower.clubs.has(minute.first) and follower.clubs.has(minute.second)
  prove follower.allows_merger(motion)
  same_games_had_the_same_clubs(follower, model)
  prove follower.used_names() == model.used_names()
  same_terms_merge_the_same(
    minute.first,
    minute.second,
    motion.terms,
    carried.terms,
    model.used_names(),
  )

  if follower.after(:merger(motion)) is some(followed)
      and followed.minutes[model.minutes.size] is :merger(latest) {
    prove followed.follows_merger(follower, motion, latest)
    prove latest.first == minute.first and latest.second == minute.second
    prove is_same_merger(latest, minute)
    prove followed.clubs == next.clubs
  }
}

proof fn revivals_keep_up(
  model: Town,
  carried: RevivalMotion,
  next: Town,
  minute: Revival,
  follower: Town,
  motion: RevivalMotion,
) {
  require is_same_game(follower, model) and identical(model.after(:revival(carried)), some(next))
  require identical(next.minutes[model.minutes.size], :revival(minute))
  require is_motion_of(:revival(motion), :revival(minute))
  claim follower.allows(:revival(motion))
  claim if follower.after(:revival(motion)) is some(followed) { is_same_game(followed, next) }

  prove next.follows_revival(model, carried, minute)

  same_games_had_the_same_clubs(follower, model)
}
