// Where two clubs disagree, and which traditions are left once that has been settled.
import ./clubs { Club }
import ./traditions { Occasion, Role, Topic, Tradition }

// Whose way prevails. Keeping both is a compromise.
pub type Ruling = first | second | both
pub type Rulings = Map<Topic, Ruling>

// Even a committee can't keep more than this many nights or titles straight.
pub const max_per_topic = 3

pub data Clash { key topic: Topic, first: List<Tradition>, second: List<Tradition> }

// What the topic would be left with under this ruling.
pub fn Clash.outcome(self, ruling: Ruling) -> List<Tradition> {
  match ruling {
    :first => @first
    :second => @second
    :both => @first + @second.filter(it => not @first.has(it))
  }
}

pub fn Clash.can_compromise(self) -> Bool { @outcome(:both).size <= max_per_topic }

pub fn between(first: Club, second: Club) -> List<Clash> {
  all_topics().filter(topic => is_clash(first, second, topic)).map(topic => Clash {
    topic,
    first: first.traditions_on(topic),
    second: second.traditions_on(topic),
  })
}

fn all_topics() -> List<Topic> {
  var topics: List<Topic> = [:night, :title]
  for occasion in Occasion.all {
    for role in Role.all { topics.push(:part(occasion, role)) }
  }

  topics
}

// There's no quarrel if one club already does all that the other does.
pub fn is_clash(first: Club, second: Club, topic: Topic) -> Bool {
  has_own_way(first, second, topic) and has_own_way(second, first, topic)
}

fn has_own_way(club: Club, other: Club, topic: Topic) -> Bool {
  club.traditions.any(it => it.topic() == topic and not other.traditions.has(it))
}

// Nothing is dropped for a clash that has no ruling yet, so this also forecasts a meeting that's
// still going on.
pub fn surviving(first: Club, second: Club, rulings: Rulings) -> List<Tradition> {
  claim every tradition: Tradition {
    result.has(tradition)
      == match (first.traditions.has(tradition), second.traditions.has(tradition)) {
        (true, true) => true
        (false, false) => false
        (true, false) => not (is_clash(first, second, tradition.topic())
          and rulings.get(tradition.topic()) == some(Ruling.second))
        (false, true) => not (is_clash(first, second, tradition.topic())
          and rulings.get(tradition.topic()) == some(Ruling.first))
      }
  }

  pooled = first.traditions + second.traditions.filter(it => not first.traditions.has(it))
  pooled.filter(it => not is_overruled(it, first, second, rulings))
}

fn is_overruled(tradition: Tradition, first: Club, second: Club, rulings: Rulings) -> Bool {
  ruling = rulings.get(tradition.topic()) else return false
  is_clash(first, second, tradition.topic()) and match ruling {
    :first => not first.traditions.has(tradition)
    :second => not second.traditions.has(tradition)
    :both => false
  }
}
