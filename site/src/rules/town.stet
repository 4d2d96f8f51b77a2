// A town's clubs, and the minutes of how they came to be.
import ./business { Business }
import ./clubs { Club }
import ./founders { Founder }
import ./lists { filter_keeps_apart, filters_combine, filters_commute, sum_of_two_heaps }
import ./merger { Merger, Terms }
import ./names { Name }
import ./people { Person }
import ./revival { Plan, Revival }
import ./rolls { places_in, roll }
import ./traditions { Occasion, Tradition }

part town/carrying, town/motion_spec, town/questions, proofs/town

pub const first_year = 1927
pub const max_years = 10
pub const centenary_year = first_year + 100

// A proposal for the year, which names its clubs by their ids.
pub type Motion = merger(MergerMotion) | revival(RevivalMotion)
pub data MergerMotion { first: Int, second: Int, terms: Terms }
pub data RevivalMotion { club: Int, plan: Plan }

pub type Town {
  pub readonly name: Text,
  pub readonly founding: List<Club>,
  pub readonly clubs: List<Club>,
  // There's one minute for each year that has passed.
  pub readonly minutes: List<Business>,
}
  // Everyone is on the rolls exactly as often as they were at the start.
  claim every person: Person { places_in(@clubs, person) == places_in(@founding, person) }
  // So each of the townsfolk is in just one club, once, and nobody else is in any.
  claim every person: Person {
    places_in(@clubs, person) == Int(roll(@founding).has(person))
  }
  claim are_founding_clubs(@founding)
  claim not @clubs.is_empty() and @minutes.size <= 10
  // No two clubs have ever shared an id.
  claim every i, club in every_club(@founding, @minutes) { club.id == i }
  claim @clubs.all_distinct(club => club.id)
  claim every club in @clubs { every_club(@founding, @minutes).has(club) }
  claim every minute in @minutes { is_in_order(minute) }
  // No club can trace itself, or a custom, to a founder that the town never had.
  claim every club in @clubs {
    every founder in club.founders { was_founded(@founding, founder) }
  }

pub fn Town.new(name: Str, founding: [Club]) -> Town {
  proved require are_founding_clubs(founding) and not founding.is_empty()
  claim result.name == name and result.founding == founding and result.clubs == founding
  claim result.minutes.is_empty()

  prove every person: Person {
    places_in(founding, person) == Int(roll(founding).has(person))
  } by {
    rolls.places_are_on_the_roll(founding, person)
  }

  Town { name, founding, clubs: founding, minutes: [] }
}

// What a link needs of a minute, in order to spell it.
pub spec fn is_in_order(minute: Business) -> Bool {
  match minute {
    :merger(it) => it.first.id >= 0
      and it.second.id >= 0
      and (if it.terms.chair is some(id) { id >= 0 })
      and merger.is_all_settled(it.first, it.second, it.terms.rulings)
    :revival(it) => it.club.id >= 0
  }
}

spec fn was_founded(founding: [Club], founder: Founder) -> Bool {
  founding.any(club => club.founders.has(founder))
}

pub spec fn every_club(founding: [Club], minutes: [Business]) -> [Club] {
  founding + minutes.flat_map(minute => [minute.society()] + minute.splinters())
}

// Clubs and people are numbered in order from 0, so nobody is listed twice, and the page can find
// either by its id. Each club has a founder of its own, and just that founder's people and ways.
pub spec fn are_founding_clubs(listed: [Club]) -> Bool {
  opaque
  (every i, club in listed { club.id == i and club.founders.size == 1 })
    and (every i, person in roll(listed) { person.id == i })
    and listed.all_distinct(club => club.founders)
    and (every club in listed { club.members.all(it => club.founders == [it.founder]) })
    and every club in listed {
      every it: Tradition { club.traditions.has(it) == (club.founders == [it.founder]) }
    }
}
