// Small clubs for tests, whose answers can be worked out by hand.
import ./clashes { Ruling }
import ./clubs { Club }
import ./committee
import ./founders { Founder }
import ./merger { Merger, Terms }
import ./names { Name }
import ./people { Attachment, Hearts, Person }
import ./revival { Plan }
import ./town { MergerMotion, Motion, Town }
import ./traditions { Matter, Topic, Tradition }

pub fn person(id: Int, founder: Founder, cares: [(Matter, Hearts)], tolerance: Size) -> Person {
  attachments = cares.map(((matter, hearts)) => Attachment { matter, hearts })
  Person { id, name: "Member {id}", founder, attachments, tolerance }
}

pub fn club(id: Int, members: [Person]) -> Club {
  clubs.founding_club(id, members[0].founder, members) else panic("it has a member")
}

// The ids of those who hold its four offices.
pub fn holders(society: Club) -> List<Int> { committee.of(society).map(it => it.holder.id) }

// Member 0 insists on Tuesdays, and member 1 can spare the title or the smoker but not both.
pub fn beekeepers() -> Club {
  club(0, [
    person(0, :beekeepers, [(:night, 3)], 2),
    person(1, :beekeepers, [(:title, 1), (:custom(:initiation), 2)], 2),
    person(2, :beekeepers, [(:custom(:club_night), 3)], 1),
  ])
}

// Member 3 insists on Wednesdays, and member 4 on the rope.
pub fn ringers() -> Club {
  club(1, [
    person(3, :ringers, [(:night, 3), (:title, 1)], 2),
    person(4, :ringers, [(:custom(:initiation), 3)], 1),
  ])
}

pub fn bowlers() -> Club {
  club(2, [
    person(5, :bowlers, [(:title, 2)], 2),
    person(6, :bowlers, [(:custom(:club_night), 2), (:night, 1)], 2),
  ])
}

// What's done at the initiation. The beekeepers fumigate, and the ringers hoist.
pub const deed = Topic.part(:initiation, :deed)

// Rulings on the three matters that these clubs can dispute. One that's left out isn't settled.
pub fn terms(night: Ruling? = none, title: Ruling? = none, initiation: Ruling? = none) -> Terms {
  var agreed = Terms {}
  if night is some(ruling) { agreed.rulings[:night] = ruling }
  if title is some(ruling) { agreed.rulings[:title] = ruling }
  if initiation is some(ruling) { agreed.rulings[deed] = ruling }
  agreed
}

// The new clubs' ids follow on from the names that are `used`.
pub fn bees_and_bells(agreed: Terms, used: [Name] = [beekeepers().name, ringers().name]) -> Merger {
  merger.merge(beekeepers(), ringers(), agreed, used)
}

pub fn motion(first: Int, second: Int, agreed: Terms) -> Motion {
  :merger(MergerMotion { first, second, terms: agreed })
}

// In 1927 the bowlers and beekeepers become the Lawn Keepers. In 1928 those and the ringers become
// the Lawn Ringers, and member 3 leaves for the Real Bell Ringers.
pub fn two_years() -> Town {
  var town = Town("Ely", [beekeepers(), ringers(), bowlers()])
  town.carry(motion(2, 0, terms(:both, :second)))
  town.carry(motion(3, 1, terms(:first, :first, :both)))
  town
}

pub fn night(founder: Founder) -> Tradition { Tradition { founder, matter: :night } }

// A club of all these people, in which the first three of their founders keep their nights, and the
// first wins every other clash. Anyone who can't bear that is left out.
pub fn amalgam(people: [Person]) -> Club {
  var society = club(0, people.filter(it => it.founder == people[0].founder))
  for person in people {
    if society.founders.has(person.founder) { continue }
    next = club(1, people.filter(it => it.founder == person.founder))
    var rulings = Map.of(clashes.between(society, next), it => (it.topic, Ruling.first))
    if society.founders.size < 3 { rulings[:night] = :both }
    society = merger.merge(society, next, Terms { rulings }, []).society
  }

  society
}

// They meet on Tuesdays, Mondays and wet Saturdays, and Wednesdays have lapsed. Member 0 insists on
// Tuesdays, and member 1 would only miss Mondays.
pub fn three_nights() -> Club {
  amalgam([
    person(0, :beekeepers, [(:night, 3)], 2),
    person(1, :bowlers, [(:night, 2)], 2),
    person(2, :anglers, [], 0),
    person(3, :ringers, [(:night, 1)], 2),
  ])
}

pub fn wednesdays_for(given_up: Tradition?) -> Plan { Plan { revived: night(:ringers), given_up } }

// A club of ringers who all insist on Wednesdays, and cherish nothing else. It has the first's id.
pub fn exiles(ids: [Int]) -> Club {
  club(ids[0], ids.map(id => person(id, :ringers, [(:night, 3)], 2)))
}
