// Everyday questions about a town.
part of town

pub fn Town.year(self) -> Int { first_year + @minutes.size }

pub fn Town.is_settled(self) -> Bool {
  // The game isn't over while a motion could be carried, and goes on only with a year and two
  // clubs.
  claim every motion: Motion { not (result and @allows(motion)) }
  claim result or (@clubs.size >= 2 and @minutes.size < 10)

  @clubs.size <= 1 or @minutes.size >= max_years
}

// The register and the family tree rely on each person's id being their place here.
pub fn Town.census(self) -> List<Person> {
  claim every i, person in result { person.id == i }
  claim every person: Person { places_in(@clubs, person) == Int(result.has(person)) }

  @founding.flat_map(club => club.members)
}

pub fn Town.club(self, id: Int) -> Club? {
  claim every club in @clubs {
    if club.id == id { result == some(club) }
  }

  claim if result is some(club) { club.id == id and @clubs.has(club) }

  @clubs.first_where(it => it.id == id)
}

pub fn Town.clubs_besides(self, id: Int) -> List<Club> { @clubs.filter(it => it.id != id) }

pub fn Town.club_of(self, person: Person) -> Club {
  claim @clubs.has(result) and result.members.has(person)

  @clubs.first_where(club => club.members.has(person)) else panic("nobody is ever lost")
}

// A tie goes to the club with more founders behind it, and then to the younger.
pub fn Town.largest(self) -> Club {
  claim never panics
  claim @clubs.has(result) and @clubs.all(it => it.members.size <= result.members.size)

  @clubs.max_by(club => (club.members.size, club.founders.size, club.id))
    else panic("a town always has a club")
}

// Every club that there has ever been, oldest first.
pub fn Town.all_clubs(self) -> List<Club> {
  claim result == every_club(@founding, @minutes)

  @founding + @minutes.flat_map(minute => minute.successors())
}

pub fn Town.used_names(self) -> List<Name> {
  claim result == every_club(@founding, @minutes).map(club => club.name)

  @all_clubs().map(club => club.name)
}

// The clubs that there were at the start, and after each year.
pub fn Town.clubs_by_year(self) -> List<List<Club>> {
  var years: List<List<Club>> = [@founding], current = @founding
  for minute in @minutes {
    minute.replace_clubs(edit current)
    years.push(current)
  }

  years
}
