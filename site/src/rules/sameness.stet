// What it is for two games to be the same. A link holds only the rulings on matters in dispute,
// while a save could hold others too, so this shows that those others make no difference.
import ./clashes { Rulings }
import ./clubs { Club }
import ./merger { Merger, Terms }
import ./names { Name }
import ./town { Motion, Town }
import ./traditions { Topic }

pub spec fn is_same_game(one: Town, other: Town) -> Bool {
  one.name == other.name
    and one.founding == other.founding
    and one.clubs == other.clubs
    and one.minutes.size == other.minutes.size
    and every year, minute in one.minutes { is_same_merger(minute, other.minutes[year]) }
}

pub spec fn is_same_merger(one: Merger, other: Merger) -> Bool {
  one.first == other.first
    and one.second == other.second
    and one.society == other.society
    and one.splinters == other.splinters
    and are_same_terms(one.first, one.second, one.terms, other.terms)
}

pub spec fn are_same_terms(first: Club, second: Club, one: Terms, other: Terms) -> Bool {
  one.named_after == other.named_after and every topic: Topic {
    if clashes.is_clash(first, second, topic) { one.rulings.get(topic) == other.rulings.get(topic) }
  }
}

// The motion that this minute records.
pub spec fn is_motion_of(motion: Motion, minute: Merger) -> Bool {
  motion.first == minute.first.id
    and motion.second == minute.second.id
    and are_same_terms(minute.first, minute.second, motion.terms, minute.terms)
}

proof fn same_terms_keep_the_same(first: Club, second: Club, one: Terms, other: Terms) {
  require are_same_terms(first, second, one, other)
  claim clashes.surviving(first, second, one.rulings)
    == clashes.surviving(first, second, other.rulings)
  claim merger.can_merge(first, second, one.rulings)
    == merger.can_merge(first, second, other.rulings)

  clashes.only_clashes_count(first, second, one.rulings, other.rulings)
}

proof fn same_terms_merge_the_same(
  first: Club,
  second: Club,
  one: Terms,
  other: Terms,
  used: [Name],
) {
  require are_same_terms(first, second, one, other)
  claim if merger.merge(first, second, one, used) returns ours
      and merger.merge(first, second, other, used) returns theirs {
    is_same_merger(ours, theirs)
  }

  same_terms_keep_the_same(first, second, one, other)
}

// If one town has had a motion, then a town that's the same allows the same motion, and it leaves
// the two the same again.
pub proof fn same_games_stay_the_same(
  model: Town,
  carried: Motion,
  next: Town,
  follower: Town,
  motion: Motion,
) {
  require is_same_game(follower, model) and identical(model.after(carried), some(next))
  require next.minutes.last() is some(minute) and is_motion_of(motion, minute)
  claim follower.allows(motion)
  claim if follower.after(motion) is some(followed) { is_same_game(followed, next) }

  minute = next.minutes[model.minutes.size]
  same_terms_keep_the_same(minute.first, minute.second, motion.terms, carried.terms)
  flat_map_same(
    follower.minutes,
    it => [it.society] + it.splinters,
    model.minutes,
    it => [it.society] + it.splinters,
  )
  prove follower.used_names() == model.used_names()
  same_terms_merge_the_same(
    minute.first,
    minute.second,
    motion.terms,
    carried.terms,
    model.used_names(),
  )

  if follower.after(motion) is some(followed) {
    latest = followed.minutes[model.minutes.size]
    prove latest.first == minute.first and latest.second == minute.second
    prove is_same_merger(latest, minute)
    prove followed.clubs == next.clubs
  }
}
