// Where two clubs disagree, and which traditions are left once that has been settled.
import ./clubs { Club }
import ./lists { count_within, filters_commute }
import ./traditions { Occasion, Role, Topic, Tradition, max_per_topic, on_topic }

part proofs/clashes

// Whose way prevails. Keeping both is a compromise.
pub type Ruling = first | second | both
pub type Rulings = Map<Topic, Ruling>

pub data Clash { key topic: Topic, first: List<Tradition>, second: List<Tradition> }

// What the topic would be left with under this ruling.
pub fn Clash.outcome(self, ruling: Ruling) -> List<Tradition> {
  match ruling {
    :first => @first
    :second => @second
    :both => @first + @second.filter(it => not @first.has(it))
  }
}

// How many different ways the two clubs have between them.
pub spec fn Clash.ways(self) -> Int { @first.size + @second.count(it => not @first.has(it)) }

pub fn Clash.can_compromise(self) -> Bool {
  claim result == (@ways() <= 3)

  @outcome(:both).size <= max_per_topic
}

pub fn between(first: Club, second: Club) -> List<Clash> {
  // Each clash is on the agenda once, with all that each side has on its topic.
  claim every topic: Topic {
    result.any(it => it.topic == topic) == is_clash(first, second, topic)
  }

  claim result.all_distinct(it => it.topic)
  claim result.map(it => it.topic) == disputes(first, second)
  claim every clash in result {
    clash.first == first.traditions.filter(it => it.topic() == clash.topic)
      and clash.second == second.traditions.filter(it => it.topic() == clash.topic)
  }

  all_topics().filter(topic => is_clash(first, second, topic)).map(topic => Clash {
    topic,
    first: on_topic(first.traditions, topic),
    second: on_topic(second.traditions, topic),
  })
}

pub spec fn disputes(first: Club, second: Club) -> [Topic] {
  all_topics().filter(topic => is_clash(first, second, topic))
}

fn all_topics() -> List<Topic> {
  claim every topic: Topic { result.has(topic) }
  claim result.all_distinct(it => it)

  var topics: List<Topic> = [:night, :title]
  for occasion in Occasion.all {
    for role in Role.all { topics.push(:part(occasion, role)) }
  }

  topics
}

// There's no quarrel if one club already does all that the other does.
pub fn is_clash(first: Club, second: Club, topic: Topic) -> Bool {
  claim result == any ours in first.traditions {
    any theirs in second.traditions {
      ours.topic() == topic
        and theirs.topic() == topic
        and not second.traditions.has(ours)
        and not first.traditions.has(theirs)
    }
  }

  has_own_way(first, second, topic) and has_own_way(second, first, topic)
}

fn has_own_way(club: Club, other: Club, topic: Topic) -> Bool {
  club.traditions.any(it => it.topic() == topic and not other.traditions.has(it))
}

// What the merged club keeps. Nothing is dropped for a clash that has no ruling yet, so this also
// forecasts a meeting that's still going on.
//
// It takes two steps, because the list holds two orders. Pooling the clubs' traditions settles
// which topic has each place, and an officer's title goes by that, as in "Keeper of the Veils,
// Ladder and Woods". Then each topic's places are filled in the order that the agenda showed, so
// that a vote for "Skip-Captain" doesn't give "Captain-Skip".
pub fn surviving(first: Club, second: Club, rulings: Rulings) -> List<Tradition> {
  claim every tradition: Tradition {
    result.has(tradition)
      == match (first.traditions.has(tradition), second.traditions.has(tradition)) {
        (true, true) => true
        (false, false) => false
        (true, false) => not (is_clash(first, second, tradition.topic())
          and rulings.get(tradition.topic()) == some(Ruling.second))
        (false, true) => not (is_clash(first, second, tradition.topic())
          and rulings.get(tradition.topic()) == some(Ruling.first))
      }
  }

  claim result.all_distinct(it => it)

  // Nothing is dropped unless a rival takes its place, so customs that are compatible always fuse.
  claim every tradition in first.traditions + second.traditions {
    result.any(it => it.topic() == tradition.topic())
  }

  claim every topic: Topic {
    on_topic(result, topic) == left_on(topic, first, second, rulings)
  }

  claim result.map(it => it.topic())
    == pooled_survivors(first, second, rulings).map(it => it.topic())

  survivors = pooled_survivors(first, second, rulings)
  proof each_topic_reads_as_settled(first, second, rulings)
  survivors.map(it => in_place_of(it, survivors, first, second, rulings))
}

// What no ruling has dropped, with the first club's traditions in front.
fn pooled_survivors(first: Club, second: Club, rulings: Rulings) -> List<Tradition> {
  claim result.all_distinct(it => it)
  claim every tradition: Tradition {
    result.has(tradition)
      == ((first.traditions.has(tradition) or second.traditions.has(tradition))
        and not is_overruled(tradition, first, second, rulings))
  }

  pooled = first.traditions + second.traditions.filter(it => not first.traditions.has(it))
  pooled.filter(it => not is_overruled(it, first, second, rulings))
}

fn is_overruled(tradition: Tradition, first: Club, second: Club, rulings: Rulings) -> Bool {
  ruling = rulings.get(tradition.topic()) else return false
  is_clash(first, second, tradition.topic()) and match ruling {
    :first => not first.traditions.has(tradition)
    :second => not second.traditions.has(tradition)
    :both => false
  }
}

// On a topic where the second club prevails, its first tradition takes the place of the first
// survivor, and so on. Any other topic was pooled in the right order.
fn in_place_of(
  survivor: Tradition,
  survivors: [Tradition],
  first: Club,
  second: Club,
  rulings: Rulings,
) -> Tradition {
  topic = survivor.topic()
  if not second_prevails(topic, first, second, rulings) { return survivor }
  rank = on_topic(survivors, topic).find(survivor) else return survivor
  on_topic(second.traditions, topic).get(rank) else survivor
}

// Whether a topic is left just as the second club had it, and not as the first did.
fn second_prevails(topic: Topic, first: Club, second: Club, rulings: Rulings) -> Bool {
  has_own_way(second, first, topic)
    and (rulings.get(topic) == some(:second) or not has_own_way(first, second, topic))
}

// What any one topic is left with, in order.
spec fn left_on(topic: Topic, first: Club, second: Club, rulings: Rulings) -> [Tradition] {
  (ours, theirs) = (on_topic(first.traditions, topic), on_topic(second.traditions, topic))
  if second_prevails(topic, first, second, rulings) { return theirs }
  if is_clash(first, second, topic) and rulings.get(topic) != some(Ruling.first) {
    ours + theirs.filter(it => not ours.has(it))
  } else {
    ours
  }
}
