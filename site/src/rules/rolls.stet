// Who is on the clubs' rolls, for the claims that nobody is lost or duplicated.
import ./clubs { Club }
import ./people { Person }

pub spec fn roll(listed: [Club]) -> [Person] { listed.flat_map(club => club.members) }

// How many times a person appears on these clubs' rolls.
pub spec fn places_in(listed: [Club], person: Person) -> Int {
  listed.sum(club => club.members.count_of(person))
}

pub proof fn places_are_on_the_roll(listed: [Club], person: Person) {
  claim places_in(listed, person) == roll(listed).count_of(person)
}
