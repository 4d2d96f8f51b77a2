// Where two clubs disagree, and which traditions are left once that has been settled.
import ./clubs { Club }
import ./lists { count_within, filters_commute }
import ./ordering
import ./traditions { Occasion, Role, Topic, Tradition, on_topic }

// Whose way prevails. Keeping both is a compromise.
pub type Ruling = first | second | both
pub type Rulings = Map<Topic, Ruling>

// Even a committee can't keep more than this many nights or titles straight.
pub const max_per_topic = 3

pub data Clash { key topic: Topic, first: List<Tradition>, second: List<Tradition> }

// What the topic would be left with under this ruling.
pub fn Clash.outcome(self, ruling: Ruling) -> List<Tradition> {
  match ruling {
    :first => @first
    :second => @second
    :both => @first + @second.filter(it => not @first.has(it))
  }
}

// How many different ways the two clubs have between them.
pub spec fn Clash.ways(self) -> Int { @first.size + @second.count(it => not @first.has(it)) }

pub fn Clash.can_compromise(self) -> Bool {
  claim result == (@ways() <= 3)

  @outcome(:both).size <= max_per_topic
}

pub fn between(first: Club, second: Club) -> List<Clash> {
  // Each clash is on the agenda once, with all that each side has on its topic.
  claim every topic: Topic {
    result.any(it => it.topic == topic) == is_clash(first, second, topic)
  }

  claim result.all_distinct(it => it.topic)
  claim result.map(it => it.topic) == disputes(first, second)
  claim every clash in result {
    clash.first == first.traditions.filter(it => it.topic() == clash.topic)
      and clash.second == second.traditions.filter(it => it.topic() == clash.topic)
  }

  all_topics().filter(topic => is_clash(first, second, topic)).map(topic => Clash {
    topic,
    first: on_topic(first.traditions, topic),
    second: on_topic(second.traditions, topic),
  })
}

pub spec fn disputes(first: Club, second: Club) -> [Topic] {
  all_topics().filter(topic => is_clash(first, second, topic))
}

fn all_topics() -> List<Topic> {
  claim every topic: Topic { result.has(topic) }
  claim result.all_distinct(it => it)

  var topics: List<Topic> = [:night, :title]
  for occasion in Occasion.all {
    for role in Role.all { topics.push(:part(occasion, role)) }
  }

  topics
}

// There's no quarrel if one club already does all that the other does.
pub fn is_clash(first: Club, second: Club, topic: Topic) -> Bool {
  claim result == any ours in first.traditions {
    any theirs in second.traditions {
      ours.topic() == topic
        and theirs.topic() == topic
        and not second.traditions.has(ours)
        and not first.traditions.has(theirs)
    }
  }

  has_own_way(first, second, topic) and has_own_way(second, first, topic)
}

fn has_own_way(club: Club, other: Club, topic: Topic) -> Bool {
  club.traditions.any(it => it.topic() == topic and not other.traditions.has(it))
}

// Nothing is dropped for a clash that has no ruling yet, so this also forecasts a meeting that's
// still going on.
pub fn surviving(first: Club, second: Club, rulings: Rulings) -> List<Tradition> {
  claim every tradition: Tradition {
    result.has(tradition)
      == match (first.traditions.has(tradition), second.traditions.has(tradition)) {
        (true, true) => true
        (false, false) => false
        (true, false) => not (is_clash(first, second, tradition.topic())
          and rulings.get(tradition.topic()) == some(Ruling.second))
        (false, true) => not (is_clash(first, second, tradition.topic())
          and rulings.get(tradition.topic()) == some(Ruling.first))
      }
  }

  claim result.all_distinct(it => it)

  // Nothing is dropped unless a rival takes its place, so customs that are compatible always fuse.
  claim every tradition in first.traditions + second.traditions {
    result.any(it => it.topic() == tradition.topic())
  }

  claim every topic: Topic {
    on_topic(result, topic) == left_on(topic, first, second, rulings)
  }

  // Where the second club prevails, what it shares with the first has to take its order too.
  left = standing(first, second, rulings)
  model = second.traditions.filter(it => second_prevails(it.topic(), first, second, rulings))
  prove every topic: Topic {
    on_topic(model, topic)
      == if second_prevails(topic, first, second, rulings) {
        on_topic(second.traditions, topic)
      } else {
        []
      }
  } by {
    prevails_whole(first, second, rulings, topic)
  }

  prove every topic: Topic {
    on_topic(model, topic).is_empty() != second_prevails(topic, first, second, rulings)
  }

  prove every it in model { left.has(it) }
  prove every it in left {
    if second_prevails(it.topic(), first, second, rulings) { model.has(it) }
  } by {
    prove second.traditions.has(it)
  }

  prove every topic: Topic {
    ordering.order_of(topic, left, model) == left_on(topic, first, second, rulings)
  } by {
    if not second_prevails(topic, first, second, rulings) {
      standing_on(first, second, rulings, topic)
    }
  }

  prove ordering.is_model_for(model, left)
  ordering.rearranged(left, model)
}

// What no ruling has dropped, with the first club's traditions in front.
fn standing(first: Club, second: Club, rulings: Rulings) -> List<Tradition> {
  claim result.all_distinct(it => it)
  claim every tradition: Tradition {
    result.has(tradition)
      == ((first.traditions.has(tradition) or second.traditions.has(tradition))
        and not is_overruled(tradition, first, second, rulings))
  }

  pooled = first.traditions + second.traditions.filter(it => not first.traditions.has(it))
  pooled.filter(it => not is_overruled(it, first, second, rulings))
}

// Whether a topic is left just as the second club had it, and not as the first did.
fn second_prevails(topic: Topic, first: Club, second: Club, rulings: Rulings) -> Bool {
  has_own_way(second, first, topic)
    and (rulings.get(topic) == some(:second) or not has_own_way(first, second, topic))
}

// What any one topic is left with, in order.
spec fn left_on(topic: Topic, first: Club, second: Club, rulings: Rulings) -> [Tradition] {
  (ours, theirs) = (on_topic(first.traditions, topic), on_topic(second.traditions, topic))
  if second_prevails(topic, first, second, rulings) { return theirs }
  if is_clash(first, second, topic) and rulings.get(topic) != some(Ruling.first) {
    ours + theirs.filter(it => not ours.has(it))
  } else {
    ours
  }
}

// The second club prevails in all that it had on a topic, or in none of it.
proof fn prevails_whole(first: Club, second: Club, rulings: Rulings, topic: Topic) {
  spec model = second.traditions.filter(it => second_prevails(it.topic(), first, second, rulings))
  spec theirs = on_topic(second.traditions, topic)
  claim on_topic(model, topic)
    == if second_prevails(topic, first, second, rulings) { theirs } else { [] }

  filters_commute(
    second.traditions,
    it => second_prevails(it.topic(), first, second, rulings),
    it => it.topic() == topic,
  )
  if second_prevails(topic, first, second, rulings) {
    filter_all(theirs, it => second_prevails(it.topic(), first, second, rulings))
  } else {
    filter_none(theirs, it => second_prevails(it.topic(), first, second, rulings))
  }
}

// Unless the second club prevails, a topic is in the right order already.
proof fn standing_on(first: Club, second: Club, rulings: Rulings, topic: Topic) {
  require not second_prevails(topic, first, second, rulings)

  spec ours = first.traditions.filter(it => it.topic() == topic)
  spec theirs = second.traditions.filter(it => it.topic() == topic)
  spec left = standing(first, second, rulings).filter(it => it.topic() == topic)
  claim left == left_on(topic, first, second, rulings)

  pooled = first.traditions + second.traditions.filter(it => not first.traditions.has(it))
  extras = theirs.filter(it => not ours.has(it))
  filters_commute(second.traditions, it => not first.traditions.has(it), it => it.topic() == topic)
  filter_same(theirs, it => not first.traditions.has(it), it => not ours.has(it))
  prove pooled.filter(it => it.topic() == topic) == ours + extras
  filters_commute(
    pooled,
    it => not is_overruled(it, first, second, rulings),
    it => it.topic() == topic,
  )
  filter_all(ours, it => not is_overruled(it, first, second, rulings))
  filter_join(ours, extras, it => not is_overruled(it, first, second, rulings))
  prove left == ours + extras.filter(it => not is_overruled(it, first, second, rulings))
  if is_clash(first, second, topic) and rulings.get(topic) != some(Ruling.first) {
    filter_all(extras, it => not is_overruled(it, first, second, rulings))
  } else {
    filter_none(extras, it => not is_overruled(it, first, second, rulings))
  }
}

// What a choice on the agenda says that it would leave is just what it does leave, in that order.
pub proof fn outcome_comes_true(first: Club, second: Club, rulings: Rulings, clash: Clash) {
  require between(first, second).has(clash)

  spec kept = surviving(first, second, rulings)
  spec ruling = rulings.get(clash.topic) else Ruling.both
  claim kept.filter(it => it.topic() == clash.topic) == clash.outcome(ruling)

  prove is_clash(first, second, clash.topic)
  prove clash.first == first.traditions.filter(it => it.topic() == clash.topic)
  prove clash.second == second.traditions.filter(it => it.topic() == clash.topic)
  prove on_topic(surviving(first, second, rulings), clash.topic)
    == left_on(clash.topic, first, second, rulings)
  cases ruling
}

// What isn't in dispute reads as it did in the club that had all of it, or in the first if both
// had.
pub proof fn the_undisputed_is_unchanged(
  first: Club,
  second: Club,
  rulings: Rulings,
  topic: Topic,
) {
  require not is_clash(first, second, topic)

  spec kept = surviving(first, second, rulings).filter(it => it.topic() == topic)
  spec model = if kept.all(it => first.traditions.has(it)) { first } else { second }
  claim kept == model.traditions.filter(it => it.topic() == topic)

  prove kept == left_on(topic, first, second, rulings)
}

// A compromise leaves every way that either club had.
pub proof fn compromise_keeps_all(first: Club, second: Club, rulings: Rulings, clash: Clash) {
  require clash.first == first.traditions.filter(it => it.topic() == clash.topic)
  require clash.second == second.traditions.filter(it => it.topic() == clash.topic)
  require rulings.get(clash.topic) == some(Ruling.both)
  claim surviving(first, second, rulings).count(it => it.topic() == clash.topic) == clash.ways()

  prove on_topic(surviving(first, second, rulings), clash.topic)
    == left_on(clash.topic, first, second, rulings)

  // If there's no clash, one club has all of the ways already.
  if second_prevails(clash.topic, first, second, rulings) {
    pooled = clash.first + clash.second.filter(it => not clash.first.has(it))
    prove clash.first.all_distinct(it => it) and clash.second.all_distinct(it => it)
    prove pooled.all_distinct(it => it)
    prove clash.first.all(it => clash.second.has(it))
    pigeonhole(pooled, it => it, clash.second)
    pigeonhole(clash.second, it => it, pooled)
  } else if not is_clash(first, second, clash.topic) {
    prove clash.second.all(it => clash.first.has(it))
    prove clash.ways() == clash.first.size
  }

  prove left_on(clash.topic, first, second, rulings).size == clash.ways()
}

// Only a compromise can leave more on a topic than either club had.
pub proof fn others_dont_grow(first: Club, second: Club, rulings: Rulings, topic: Topic) {
  require not is_clash(first, second, topic) or rulings.get(topic) is some(:first | :second)

  spec kept = surviving(first, second, rulings)
  claim kept.count(it => it.topic() == topic) <= max(
    first.traditions.count(it => it.topic() == topic),
    second.traditions.count(it => it.topic() == topic),
  )

  if kept.all(it => it.topic() != topic or first.traditions.has(it)) {
    count_within(kept, first.traditions, it => it.topic() == topic)
  } else {
    count_within(kept, second.traditions, it => it.topic() == topic)
  }
}

// A ruling on something that isn't in dispute makes no difference.
pub proof fn only_clashes_count(first: Club, second: Club, one: Rulings, other: Rulings) {
  require every topic: Topic {
    if is_clash(first, second, topic) { one.get(topic) == other.get(topic) }
  }

  claim surviving(first, second, one) == surviving(first, second, other)

  filter_same(
    first.traditions + second.traditions.filter(it => not first.traditions.has(it)),
    it => not is_overruled(it, first, second, one),
    it => not is_overruled(it, first, second, other),
  )
  prove every topic: Topic {
    second_prevails(topic, first, second, one) == second_prevails(topic, first, second, other)
  }

  filter_same(
    second.traditions,
    it => second_prevails(it.topic(), first, second, one),
    it => second_prevails(it.topic(), first, second, other),
  )
  prove identical(standing(first, second, one), standing(first, second, other))
}

fn is_overruled(tradition: Tradition, first: Club, second: Club, rulings: Rulings) -> Bool {
  ruling = rulings.get(tradition.topic()) else return false
  is_clash(first, second, tradition.topic()) and match ruling {
    :first => not first.traditions.has(tradition)
    :second => not second.traditions.has(tradition)
    :both => false
  }
}
