// Looking back through the minutes, from a club or from a person.
import ./business { Business }
import ./clubs { Club }
import ./committee { Office, Officer }
import ./people { Person }
import ./town { Town, first_year }
import ./traditions { Tradition }

// The mergers and revivals that led to this club, with their years, oldest first.
pub fn ancestry(town: Town, club: Club) -> List<(Int, Business)> {
  var wanted: List<Int> = [club.id], found = List<(Int, Business)>()
  for i, minute in reverse town.minutes {
    offspring = minute.successors().filter(it => wanted.has(it.id))
    if offspring.is_empty() { continue }

    found.insert(0, (first_year + i, minute))
    for parent in minute.parties() {
      // A splinter descends only from the club that its members came from.
      if offspring.any(child => child.members.any(it => parent.members.has(it))) {
        wanted.push(parent.id)
      }
    }
  }

  found
}

// The year in which this club took its name, and what was done then. A founding club has none.
pub fn birth(town: Town, club: Club) -> (Int, Business)? {
  ancestry(town, club)
    .first_where(((_, minute)) => minute.successors().any(it => it.name == club.name))
}

// What a club's founders used to do, and it doesn't.
pub fn lapsed_traditions(club: Club) -> List<Tradition> {
  claim every tradition: Tradition { result.has(tradition) == club.has_lapsed(tradition) }

  inherited = club.founders.flat_map(it => traditions.traditions_of(it))
  prove every tradition in inherited { club.founders.has(tradition.founder) }
  prove every tradition: Tradition {
    if club.founders.has(tradition.founder) { inherited.has(tradition) }
  }

  inherited.filter(it => not club.traditions.has(it))
}

pub data Service { club: Club, office: Office }

// Every office that a person has held, oldest first. One that's held right through a revival is
// listed once, as it was afterwards.
pub fn career(town: Town, person: Person) -> List<Service> {
  town.all_clubs().flat_map(club => {
    held = committee.of(club).filter(it => it.holder == person and not stays_on(town, club, it))
    held.map(officer => Service { club, office: officer.office })
  })
}

fn stays_on(town: Town, club: Club, officer: Officer) -> Bool {
  town.minutes.any(minute => {
    minute is :revival(it) and it.club.id == club.id and committee.of(it.society).has(officer)
  })
}

// Everyone who has served on a committee, and so has a centenary history coming to them.
pub fn veterans(town: Town) -> List<Person> {
  claim every person: Person {
    result.has(person)
      == (town.census().has(person) and town.all_clubs()
        .any(club => { committee.of(club).any(officer => officer.holder == person) }))
  }

  committees = town.all_clubs().map(club => committee.of(club))
  town.census()
    .filter(person => committees.any(officers => officers.any(it => it.holder == person)))
}
