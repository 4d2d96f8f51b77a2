// Small clubs for tests, whose answers can be worked out by hand.
import ./clashes { Ruling }
import ./clubs { Club }
import ./founders { Founder }
import ./merger { Terms }
import ./people { Attachment, Hearts, Person }
import ./town { MergerMotion, Motion, Town }
import ./traditions { Matter, Topic, Tradition }

pub fn person(id: Int, founder: Founder, cares: [(Matter, Hearts)], tolerance: Size) -> Person {
  attachments = cares.map(((matter, hearts)) => Attachment { matter, hearts })
  Person { id, name: "Member {id}", founder, attachments, tolerance }
}

pub fn club(id: Int, members: [Person]) -> Club {
  clubs.founding_club(id, members[0].founder, members) else panic("it has a member")
}

// Member 0 insists on Tuesdays, and member 1 can spare the title or the smoker but not both.
pub fn beekeepers() -> Club {
  club(0, [
    person(0, :beekeepers, [(:night, 3)], 2),
    person(1, :beekeepers, [(:title, 1), (:custom(:initiation), 2)], 2),
    person(2, :beekeepers, [(:custom(:club_night), 3)], 1),
  ])
}

// Member 3 insists on Wednesdays, and member 4 on the rope.
pub fn ringers() -> Club {
  club(1, [
    person(3, :ringers, [(:night, 3), (:title, 1)], 2),
    person(4, :ringers, [(:custom(:initiation), 3)], 1),
  ])
}

pub fn bowlers() -> Club {
  club(2, [
    person(5, :bowlers, [(:title, 2)], 2),
    person(6, :bowlers, [(:custom(:club_night), 2), (:night, 1)], 2),
  ])
}

// In 1927 the bowlers and beekeepers become the Lawn Keepers. In 1928 those and the ringers become
// the Lawn Ringers, and member 3 leaves for the Real Bell Ringers.
pub fn two_years() -> Town {
  var town = Town("Ely", [beekeepers(), ringers(), bowlers()])
  town.carry(motion(2, 0, [(:night, :both), (:title, :second)]))
  town.carry(motion(3, 1, [(:night, :first), (:title, :first), (:part(:initiation, :deed), :both)]))
  town
}

fn motion(first: Int, second: Int, rulings: [(Topic, Ruling)]) -> Motion {
  :merger(MergerMotion { first, second, terms: Terms { rulings: Map.of(rulings, it => it) } })
}

pub fn night(founder: Founder) -> Tradition { Tradition { founder, matter: :night } }

// A club of all these people, in which the first three of their founders keep their nights, and the
// first wins every other clash. Anyone who can't bear that is left out.
pub fn amalgam(people: [Person]) -> Club {
  var society = club(0, people.filter(it => it.founder == people[0].founder))
  for person in people {
    if society.founders.has(person.founder) { continue }
    next = club(1, people.filter(it => it.founder == person.founder))
    var rulings = Map.of(clashes.between(society, next), it => (it.topic, Ruling.first))
    if society.founders.size < 3 { rulings[:night] = :both }
    society = merger.merge(society, next, Terms { rulings }, []).society
  }

  society
}

// They meet on Tuesdays, Mondays and wet Saturdays, and Wednesdays have lapsed. Member 0 insists on
// Tuesdays, and member 1 would only miss Mondays.
pub fn three_nights() -> Club {
  amalgam([
    person(0, :beekeepers, [(:night, 3)], 2),
    person(1, :bowlers, [(:night, 2)], 2),
    person(2, :anglers, [], 0),
    person(3, :ringers, [(:night, 1)], 2),
  ])
}
