// A town's clubs, and the minutes of how they came to be.
import ./clubs { Club }
import ./founders { Founder }
import ./merger { Merger, Terms, places_in }
import ./names { Name }
import ./people { Person }

pub const first_year = 1927
pub const max_mergers = 10
pub const centenary_year = first_year + 100

// A proposal to merge the clubs that have these ids.
pub data Motion { first: Int, second: Int, terms: Terms }

pub type OutOfOrder = no_years_left | no_such_club | same_club

pub type Town {
  pub readonly name: Text,
  pub readonly founding: List<Club>,
  pub readonly clubs: List<Club>,
  // There's one merger for each year that has passed.
  pub readonly minutes: List<Merger>,
}
  // Everyone is on the rolls exactly as often as they were at the start.
  claim every person: Person { places_in(@clubs, person) == places_in(@founding, person) }
  // No club can trace itself, or a custom, to a founder that the town never had.
  claim every club in @clubs {
    every founder in club.founders { was_founded(@founding, founder) }
  }

spec fn was_founded(founding: [Club], founder: Founder) -> Bool {
  founding.any(club => club.founders.has(founder))
}

// Each club's id should be its place in the list.
pub fn Town.new(name: Str, founding: [Club]) -> Town {
  Town { name, founding, clubs: founding, minutes: [] }
}

pub fn Town.carry(edit self, motion: Motion) {
  claim if fails { identical(self, old self) }
  claim @founding == old @founding
  claim if succeeds { @minutes.size == old @minutes.size + 1 }

  // The year's minute is the merger of the two clubs named, and its clubs take their place.
  claim if succeeds {
    @minutes.last() is some(minute)
      and (old @clubs).has(minute.first)
      and minute.first.id == motion.first
      and (old @clubs).has(minute.second)
      and minute.second.id == motion.second
      and minute == merger.merge(minute.first, minute.second, motion.terms, old @used_names())
      and minute.successors().all(club => @clubs.has(club))
  }

  // The clubs that weren't party to the motion go on just as they were.
  claim every club in old @clubs {
    club.id == motion.first or club.id == motion.second or @clubs.has(club)
  }

  if @minutes.size >= max_mergers { fail OutOfOrder.no_years_left }
  first = @clubs.find_where(it => it.id == motion.first) else fail OutOfOrder.no_such_club
  second = @clubs.find_where(it => it.id == motion.second) else fail OutOfOrder.no_such_club
  if first == second { fail OutOfOrder.same_club }

  minute = merger.merge(@clubs[first], @clubs[second], motion.terms, @used_names())
  @clubs.remove(max(first, second))
  @clubs.remove(min(first, second))
  @clubs.append(minute.successors())
  @minutes.push(minute)
}

pub fn Town.year(self) -> Int { first_year + @minutes.size }

pub fn Town.is_settled(self) -> Bool { @clubs.size <= 1 or @minutes.size >= max_mergers }

pub fn Town.census(self) -> List<Person> { @founding.flat_map(club => club.members) }

pub fn Town.club(self, id: Int) -> Club? { @clubs.first_where(it => it.id == id) }

pub fn Town.club_of(self, person: Person) -> Club {
  @clubs.first_where(club => club.members.has(person)) else panic("nobody is ever lost")
}

// Every club that there has ever been, oldest first.
pub fn Town.all_clubs(self) -> List<Club> {
  @founding + @minutes.flat_map(minute => minute.successors())
}

pub fn Town.used_names(self) -> List<Name> { @all_clubs().map(club => club.name) }

// A tie goes to the club with more founders behind it, and then to the younger.
pub fn Town.largest(self) -> Club {
  @clubs.max_by(club => (club.members.size, club.founders.size, club.id))
    else panic("a town always has a club")
}

// The clubs that there were at the start, and after each merger.
pub fn Town.clubs_by_year(self) -> List<List<Club>> {
  var years: List<List<Club>> = [@founding], current = @founding
  for minute in @minutes {
    current.retain(club => club.id != minute.first.id and club.id != minute.second.id)
    current.append(minute.successors())
    years.push(current)
  }

  years
}
