// Looking back through the minutes, from a club or from a person.
import ./business { Business }
import ./clubs { Club }
import ./committee { Office, Officer }
import ./people { Person }
import ./revival { Revival }
import ./rolls { places_in }
import ./sameness { is_same_game }
import ./town { MergerMotion, Town, first_year }
import ./traditions { Tradition }

// The mergers and revivals that led to this club, with their years, oldest first.
pub fn ancestry(town: Town, club: Club) -> List<(Int, Business)> {
  var wanted: List<Int> = [club.id], found = List<(Int, Business)>()
  for i, minute in reverse town.minutes {
    offspring = minute.successors().filter(it => wanted.has(it.id))
    if offspring.is_empty() { continue }

    found.insert(0, (first_year + i, minute))
    for parent in minute.parties() {
      // A splinter descends only from the club that its members came from.
      if offspring.any(child => child.members.any(it => parent.members.has(it))) {
        wanted.push(parent.id)
      }
    }
  }

  found
}

// The year in which this club took its name, and what was done then. A founding club has none.
pub fn birth(town: Town, club: Club) -> (Int, Business)? {
  ancestry(town, club)
    .first_where(((_, minute)) => minute.successors().any(it => it.name == club.name))
}

// What a club's founders used to do, and it doesn't.
pub fn lapsed_traditions(club: Club) -> List<Tradition> {
  claim every tradition: Tradition { result.has(tradition) == club.has_lapsed(tradition) }

  inherited = club.founders.flat_map(it => traditions.traditions_of(it))
  prove every tradition in inherited { club.founders.has(tradition.founder) }
  prove every tradition: Tradition {
    if club.founders.has(tradition.founder) { inherited.has(tradition) }
  }

  inherited.filter(it => not club.traditions.has(it))
}

pub data Service { club: Club, office: Office }

// Every office that a person has held, oldest first. One that's held right through a revival is
// listed once, as it was afterwards.
pub fn career(town: Town, person: Person) -> List<Service> {
  services(town.all_clubs(), town.minutes.flat_map(revival_in), person)
}

fn revival_in(minute: Business) -> List<Revival> {
  if minute is :revival(it) { [it] } else { [] }
}

fn services(listed: [Club], revivals: [Revival], person: Person) -> List<Service> {
  listed.flat_map(club => {
    held = committee.of(club).filter(it => it.holder == person and not stays_on(revivals, club, it))
    held.map(officer => Service { club, office: officer.office })
  })
}

fn stays_on(revivals: [Revival], club: Club, officer: Officer) -> Bool {
  revivals.any(it => it.club.id == club.id and committee.of(it.society).has(officer))
}

// Everyone who has served on a committee, and so has a centenary history coming to them.
pub fn veterans(town: Town) -> List<Person> {
  claim every person: Person {
    result.has(person)
      == (town.census().has(person) and town.all_clubs()
        .any(club => { committee.of(club).any(officer => officer.holder == person) }))
  }

  committees = town.all_clubs().map(club => committee.of(club))
  town.census()
    .filter(person => committees.any(officers => officers.any(it => it.holder == person)))
}

// Whoever is picked takes the new club's chair, and so has a history coming to them.
pub proof fn the_pick_takes_the_chair(before: Town, motion: MergerMotion, now: Town) {
  require identical(before.after(:merger(motion)), some(now))

  spec society = now.minutes[before.minutes.size].society()
  claim if motion.terms.chair is some(id)
      and committee.of(society) returns officers
      and veterans(now) returns readers {
    officers[0].office == :chair and officers[0].holder.id == id and readers.has(officers[0].holder)
  }

  prove now.follows(before, :merger(motion))
  prove now.minutes[before.minutes.size] is :merger(minute)
    and now.follows_merger(before, motion, minute)
  prove society.picked_chair?.id == motion.terms.chair
  prove now.clubs.has(society)
  prove town.every_club(now.founding, now.minutes).has(society)
  prove if society.picked_chair is some(person) { places_in(now.clubs, person) > 0 }
}

// A link gives the same game, and so the same careers. It has the same committees too, since each
// depends on its club alone.
pub proof fn same_games_have_the_same_honours(one: Town, other: Town, person: Person) {
  require is_same_game(one, other)
  claim if one.all_clubs() returns ours and other.all_clubs() returns theirs { ours == theirs }
  claim if career(one, person) returns ours and career(other, person) returns theirs {
    ours == theirs
  }

  sameness.same_games_had_the_same_clubs(one, other)
}
