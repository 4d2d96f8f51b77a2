// A club never changes. A merger ends two clubs, and begins one, two or three others. Even a club
// that revives a tradition ends, and is followed by another of the same name.
import ./customs { Custom }
import ./founders { Founder }
import ./names { Name }
import ./people { Person }
import ./traditions { Matter, Occasion, Topic, Tradition }

pub type Club {
  pub readonly key id: Int,
  pub readonly name: Name,
  // The founding clubs that it descends from.
  pub readonly founders: List<Founder>,
  pub readonly traditions: List<Tradition>,
  pub readonly members: List<Person>,
  // Without one, the chair goes to whoever cares most.
  pub readonly picked_chair: Person?,
}
  // Every tradition, and so every part of every custom, came from one of its own founders.
  claim every tradition in @traditions { @founders.has(tradition.founder) }
  claim @founders.all_distinct(it => it)
  // Nobody is kept in a club that has dropped more than they can bear.
  claim every member in @members { not member.would_leave(@traditions) }
  claim not @members.is_empty()
  claim if @picked_chair is some(person) { @members.has(person) }
  claim is_workable(@traditions)

// A club can live by these. It has a night, a title and something for each occasion, nothing
// twice, and at most three ways of doing any one thing.
pub spec fn is_workable(kept: [Tradition]) -> Bool {
  opaque
  kept.all_distinct(it => it)
    and (every matter: Matter { kept.any(it => it.matter == matter) })
    and (every topic: Topic { kept.count(it => it.topic() == topic) <= 3 })
}

// Returns none if none of these people belongs to the founder.
pub fn founding_club(id: Int, founder: Founder, townsfolk: [Person]) -> Club? {
  claim if result is some(club) {
    club.id == id
      and club.founders == [founder]
      and club.picked_chair is none
      and club.members == townsfolk.filter(it => it.founder == founder)
  }

  claim if result is some(club) {
    every tradition: Tradition {
      club.traditions.has(tradition) == (tradition.founder == founder)
    }
  }

  members = townsfolk.filter(it => it.founder == founder)
  if members.is_empty() { return none }
  Club {
    id,
    name: Name { head: founder, tail: founder },
    founders: [founder],
    traditions: traditions.traditions_of(founder),
    members,
    picked_chair: none,
  }
}

pub fn Club.label(self) -> Text { @name.label() }

pub fn Club.has_lapsed(self, tradition: Tradition) -> Bool {
  @founders.has(tradition.founder) and not @traditions.has(tradition)
}

pub fn Club.custom(self, occasion: Occasion) -> Custom {
  claim not result.parts.is_empty()

  customs.custom_for(occasion, @traditions)
}

pub fn Club.stayers(self, kept: [Tradition]) -> List<Person> {
  @members.filter(member => not member.would_leave(kept))
}

pub fn Club.leavers(self, kept: [Tradition]) -> List<Person> {
  @members.filter(member => member.would_leave(kept))
}

// The club that two others become when they keep these traditions.
pub fn union(
  id: Int,
  name: Name,
  first: Club,
  second: Club,
  kept: [Tradition],
  picked_chair: Person?,
) -> Club {
  proved require kept.all(it => first.traditions.has(it) or second.traditions.has(it))
  proved require not first.stayers(kept).is_empty() and not second.stayers(kept).is_empty()
  proved require is_workable(kept)
  proved require if picked_chair is some(person) {
    (first.members + second.members).has(person) and not person.would_leave(kept)
  }

  Club {
    id,
    name,
    founders: first.founders + second.founders.filter(it => not first.founders.has(it)),
    traditions: kept,
    members: first.stayers(kept) + second.stayers(kept),
    picked_chair,
  }
}

// The club as it goes on when it keeps these traditions, and takes in these newcomers.
pub fn Club.renewed(self, id: Int, kept: [Tradition], newcomers: [Person]) -> Club {
  proved require kept.all(it => @founders.has(it.founder)) and is_workable(kept)
  proved require not @stayers(kept).is_empty() and newcomers.all(it => not it.would_leave(kept))

  stayers = @stayers(kept)
  does_chair_stay = @picked_chair is some(person) and stayers.has(person)
  Club {
    ..self,
    id,
    traditions: kept,
    members: stayers + newcomers,
    picked_chair: if does_chair_stay { @picked_chair } else { none },
  }
}

// Those who can't bear to keep only `kept` carry on exactly as before, under another name.
pub fn Club.splinter(self, id: Int, name: Name, kept: [Tradition]) -> Club? {
  members = @leavers(kept)
  if members.is_empty() { return none }
  Club { ..self, id, name, members, picked_chair: none }
}
