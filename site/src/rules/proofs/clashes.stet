// What a ruling leaves, and in what order.
part of clashes

// What a choice on the agenda says that it would leave is just what it does leave, in that order.
pub proof fn outcome_comes_true(first: Club, second: Club, rulings: Rulings, clash: Clash) {
  require between(first, second).has(clash)

  spec kept = surviving(first, second, rulings)
  spec ruling = rulings.get(clash.topic) else Ruling.both
  claim kept.filter(it => it.topic() == clash.topic) == clash.outcome(ruling)

  prove is_clash(first, second, clash.topic)
  prove clash.first == first.traditions.filter(it => it.topic() == clash.topic)
  prove clash.second == second.traditions.filter(it => it.topic() == clash.topic)
  prove on_topic(surviving(first, second, rulings), clash.topic)
    == left_on(clash.topic, first, second, rulings)
  cases ruling
}

// What isn't in dispute reads as it did in the club that had all of it, or in the first if both
// had.
pub proof fn the_undisputed_is_unchanged(
  first: Club,
  second: Club,
  rulings: Rulings,
  topic: Topic,
) {
  require not is_clash(first, second, topic)

  spec kept = surviving(first, second, rulings).filter(it => it.topic() == topic)
  spec source = if kept.all(it => first.traditions.has(it)) { first } else { second }
  claim kept == source.traditions.filter(it => it.topic() == topic)

  prove kept == left_on(topic, first, second, rulings)
}

// A compromise leaves every way that either club had.
pub proof fn compromise_keeps_all(first: Club, second: Club, rulings: Rulings, clash: Clash) {
  require clash.first == first.traditions.filter(it => it.topic() == clash.topic)
  require clash.second == second.traditions.filter(it => it.topic() == clash.topic)
  require rulings.get(clash.topic) == some(Ruling.both)
  claim surviving(first, second, rulings).count(it => it.topic() == clash.topic) == clash.ways()

  prove on_topic(surviving(first, second, rulings), clash.topic)
    == left_on(clash.topic, first, second, rulings)

  // If there's no clash, one club has all of the ways already.
  if second_prevails(clash.topic, first, second, rulings) {
    pooled = clash.first + clash.second.filter(it => not clash.first.has(it))
    prove clash.first.all_distinct(it => it) and clash.second.all_distinct(it => it)
    prove pooled.all_distinct(it => it)
    prove clash.first.all(it => clash.second.has(it))
    pigeonhole(pooled, it => it, clash.second)
    pigeonhole(clash.second, it => it, pooled)
  } else if not is_clash(first, second, clash.topic) {
    prove clash.second.all(it => clash.first.has(it))
    prove clash.ways() == clash.first.size
  }
}

// Only a compromise can leave more on a topic than either club had.
pub proof fn others_dont_grow(first: Club, second: Club, rulings: Rulings, topic: Topic) {
  require not is_clash(first, second, topic) or rulings.get(topic) is some(:first | :second)

  spec kept = surviving(first, second, rulings)
  claim kept.count(it => it.topic() == topic) <= max(
    first.traditions.count(it => it.topic() == topic),
    second.traditions.count(it => it.topic() == topic),
  )

  // All that's left on the topic came from one club or the other.
  if kept.all(it => it.topic() != topic or first.traditions.has(it)) {
    count_within(kept, first.traditions, it => it.topic() == topic)
  } else {
    count_within(kept, second.traditions, it => it.topic() == topic)
  }
}

// A ruling on something that isn't in dispute makes no difference.
pub proof fn only_clashes_count(first: Club, second: Club, one: Rulings, other: Rulings) {
  require every topic: Topic {
    if is_clash(first, second, topic) { one.get(topic) == other.get(topic) }
  }

  claim surviving(first, second, one) == surviving(first, second, other)

  filter_same(
    first.traditions + second.traditions.filter(it => not first.traditions.has(it)),
    it => not is_overruled(it, first, second, one),
    it => not is_overruled(it, first, second, other),
  )
  prove every topic: Topic {
    second_prevails(topic, first, second, one) == second_prevails(topic, first, second, other)
  }

  survivors = pooled_survivors(first, second, one)
  prove identical(survivors, pooled_survivors(first, second, other))
  prove every it in survivors {
    in_place_of(it, survivors, first, second, one)
      == in_place_of(it, survivors, first, second, other)
  }
}

// Filling the places loses nothing and repeats nothing, and leaves each topic as it was settled.
proof fn each_topic_reads_as_settled(first: Club, second: Club, rulings: Rulings) {
  require pooled_survivors(first, second, rulings) returns _

  spec survivors = pooled_survivors(first, second, rulings)
  spec placed = survivors.map(it => in_place_of(it, survivors, first, second, rulings))
  claim every topic: Topic {
    on_topic(placed, topic) == left_on(topic, first, second, rulings)
  }

  claim every it: Tradition { placed.has(it) == survivors.has(it) }
  claim placed.all_distinct(it => it)

  prove every topic: Topic {
    placed.filter(it => it.topic() == topic) == left_on(topic, first, second, rulings)
  } by {
    places_keep_their_topics(survivors, survivors, first, second, rulings, topic)
    places_are_filled_in_order(first, second, rulings, topic)
  }

  prove every it: Tradition { placed.has(it) == survivors.has(it) } by {
    prove placed.filter(other => other.topic() == it.topic()).has(it) == placed.has(it)
    left_on_has_the_survivors(first, second, rulings, it.topic())
  }

  prove every topic: Topic {
    placed.filter(it => it.topic() == topic).all_distinct(it => it)
  } by {
    left_on_has_the_survivors(first, second, rulings, topic)
  }

  is_distinct_by_topic(placed)
}

proof fn left_on_has_the_survivors(first: Club, second: Club, rulings: Rulings, topic: Topic) {
  require pooled_survivors(first, second, rulings) returns _

  spec settled = left_on(topic, first, second, rulings)
  claim settled.all_distinct(it => it)
  claim every it: Tradition {
    settled.has(it) == (it.topic() == topic and pooled_survivors(first, second, rulings).has(it))
  }

  if second_prevails(topic, first, second, rulings) {
    // What the first club alone had is overruled, and nothing of the second's is.
    prove settled == second.traditions.filter(it => it.topic() == topic)
    prove every it in first.traditions {
      it.topic() != topic or second.traditions.has(it) or is_overruled(it, first, second, rulings)
    }

    prove every it in second.traditions {
      it.topic() != topic or not is_overruled(it, first, second, rulings)
    }
  } else {
    pooled_in_order(first, second, rulings, topic)
  }
}

proof fn places_keep_their_topics(
  places: [Tradition],
  survivors: [Tradition],
  first: Club,
  second: Club,
  rulings: Rulings,
  topic: Topic,
) {
  spec placed = places.map(it => in_place_of(it, survivors, first, second, rulings))
  claim placed.filter(it => it.topic() == topic) == places
    .filter(it => it.topic() == topic)
    .map(it => in_place_of(it, survivors, first, second, rulings))

  if places.last() is some(last) {
    places_keep_their_topics(places[..places.size - 1], survivors, first, second, rulings, topic)
  }
}

proof fn places_are_filled_in_order(first: Club, second: Club, rulings: Rulings, topic: Topic) {
  spec survivors = pooled_survivors(first, second, rulings)
  spec places = survivors.filter(it => it.topic() == topic)
  claim places.map(it => in_place_of(it, survivors, first, second, rulings))
    == left_on(topic, first, second, rulings)

  prove places.all_distinct(it => it)
  prove every i, it in places { it.topic() == topic and places.find(it) == some(i) }
  if second_prevails(topic, first, second, rulings) {
    // The survivors are just the second club's, so there's a place for each.
    theirs = on_topic(second.traditions, topic)
    count_within(survivors, second.traditions, it => it.topic() == topic)
    count_within(second.traditions, survivors, it => it.topic() == topic)
    prove places.size == theirs.size
    prove every i, it in places {
      in_place_of(it, survivors, first, second, rulings) == theirs[i]
    }
  } else {
    prove every it in places { in_place_of(it, survivors, first, second, rulings) == it }
    pooled_in_order(first, second, rulings, topic)
  }
}

// Unless the second club prevails, a topic is in the right order already.
proof fn pooled_in_order(first: Club, second: Club, rulings: Rulings, topic: Topic) {
  require not second_prevails(topic, first, second, rulings)

  spec ours = first.traditions.filter(it => it.topic() == topic)
  spec theirs = second.traditions.filter(it => it.topic() == topic)
  spec survivors = pooled_survivors(first, second, rulings).filter(it => it.topic() == topic)
  claim survivors == left_on(topic, first, second, rulings)

  pooled = first.traditions + second.traditions.filter(it => not first.traditions.has(it))
  extras = theirs.filter(it => not ours.has(it))
  filters_commute(second.traditions, it => not first.traditions.has(it), it => it.topic() == topic)
  filter_same(theirs, it => not first.traditions.has(it), it => not ours.has(it))
  prove pooled.filter(it => it.topic() == topic) == ours + extras
  filters_commute(
    pooled,
    it => not is_overruled(it, first, second, rulings),
    it => it.topic() == topic,
  )
  filter_all(ours, it => not is_overruled(it, first, second, rulings))
  filter_join(ours, extras, it => not is_overruled(it, first, second, rulings))
  prove survivors == ours + extras.filter(it => not is_overruled(it, first, second, rulings))
  if is_clash(first, second, topic) and rulings.get(topic) != some(Ruling.first) {
    filter_all(extras, it => not is_overruled(it, first, second, rulings))
  } else {
    filter_none(extras, it => not is_overruled(it, first, second, rulings))
  }
}

proof fn is_distinct_by_topic(listed: [Tradition]) {
  require every topic: Topic {
    listed.filter(it => it.topic() == topic).all_distinct(it => it)
  }

  claim listed.all_distinct(it => it)

  if listed.last() is some(last) {
    before = listed[..listed.size - 1]
    is_distinct_by_topic(before)
    prove listed.filter(it => it.topic() == last.topic())
      == before.filter(it => it.topic() == last.topic()) + [last]
  }
}
