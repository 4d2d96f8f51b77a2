// A town's clubs, and the minutes of how they came to be.
import ./business { Business }
import ./clubs { Club }
import ./lists { filter_keeps_apart, filters_combine, filters_commute, sum_of_two_heaps }
import ./founders { Founder }
import ./merger { Merger, Terms }
import ./names { Name }
import ./people { Person }
import ./revival { Plan, Revival }
import ./rolls { places_in, roll }
import ./traditions { Occasion, Tradition }

pub const first_year = 1927
pub const max_years = 10
pub const centenary_year = first_year + 100

// A proposal for the year, which names its clubs by their ids.
pub type Motion = merger(MergerMotion) | revival(RevivalMotion)
pub data MergerMotion { first: Int, second: Int, terms: Terms }
pub data RevivalMotion { club: Int, plan: Plan }

pub type OutOfOrder = no_years_left | no_such_club | same_club | already_united

pub type Town {
  pub readonly name: Text,
  pub readonly founding: List<Club>,
  pub readonly clubs: List<Club>,
  // There's one minute for each year that has passed.
  pub readonly minutes: List<Business>,
}
  // Everyone is on the rolls exactly as often as they were at the start.
  claim every person: Person { places_in(@clubs, person) == places_in(@founding, person) }
  // So each of the townsfolk is in just one club, once, and nobody else is in any.
  claim every person: Person {
    places_in(@clubs, person) == Int(roll(@founding).has(person))
  }
  claim are_founding_clubs(@founding)
  claim not @clubs.is_empty() and @minutes.size <= 10
  // No two clubs have ever shared an id.
  claim every i, club in every_club(@founding, @minutes) { club.id == i }
  claim @clubs.all_distinct(club => club.id)
  claim every club in @clubs { every_club(@founding, @minutes).has(club) }
  claim every minute in @minutes { is_in_order(minute) }
  // No club can trace itself, or a custom, to a founder that the town never had.
  claim every club in @clubs {
    every founder in club.founders { was_founded(@founding, founder) }
  }

// What a link needs of a minute, in order to spell it.
pub spec fn is_in_order(minute: Business) -> Bool {
  match minute {
    :merger(it) => it.first.id >= 0
      and it.second.id >= 0
      and (if it.terms.chair is some(id) { id >= 0 })
      and merger.is_all_settled(it.first, it.second, it.terms.rulings)
    :revival(it) => it.club.id >= 0
  }
}

spec fn was_founded(founding: [Club], founder: Founder) -> Bool {
  founding.any(club => club.founders.has(founder))
}

pub spec fn every_club(founding: [Club], minutes: [Business]) -> [Club] {
  founding + minutes.flat_map(minute => [minute.society()] + minute.splinters())
}

// Clubs and people are numbered in order from 0, so nobody is listed twice, and the page can find
// either by its id. Each club has a founder of its own, and just that founder's people and ways.
pub spec fn are_founding_clubs(listed: [Club]) -> Bool {
  opaque
  (every i, club in listed { club.id == i and club.founders.size == 1 })
    and (every i, person in roll(listed) { person.id == i })
    and listed.all_distinct(club => club.founders)
    and (every club in listed { club.members.all(it => club.founders == [it.founder]) })
    and every club in listed {
      every it: Tradition { club.traditions.has(it) == (club.founders == [it.founder]) }
    }
}

pub fn Town.new(name: Str, founding: [Club]) -> Town {
  proved require are_founding_clubs(founding) and not founding.is_empty()
  claim result.name == name and result.founding == founding and result.clubs == founding
  claim result.minutes.is_empty()

  prove every person: Person {
    places_in(founding, person) == Int(roll(founding).has(person))
  } by {
    rolls.places_are_on_the_roll(founding, person)
  }

  Town { name, founding, clubs: founding, minutes: [] }
}

pub spec fn Town.allows(self, motion: Motion) -> Bool {
  match motion {
    :merger(it) => @allows_merger(it)
    :revival(it) => @allows_revival(it)
  }
}

// There's a year left, and the motion names two of today's clubs, on terms that they can accept.
pub spec fn Town.allows_merger(self, motion: MergerMotion) -> Bool {
  @minutes.size < 10 and motion.first != motion.second and any first in @clubs {
    any second in @clubs {
      first.id == motion.first
        and second.id == motion.second
        and merger.can_merge(first, second, motion.terms)
    }
  }
}

// The game isn't over, and the motion names one of today's clubs, with a plan that it can accept.
pub spec fn Town.allows_revival(self, motion: RevivalMotion) -> Bool {
  @minutes.size < 10 and @clubs.size >= 2 and any club in @clubs {
    club.id == motion.club and revival.can_revive(club, motion.plan)
  }
}

// There's one more minute, which is what the motion asked for. Its clubs take the place of those
// that ended, and nothing else changes.
pub spec fn Town.follows(self, before: Town, motion: Motion) -> Bool {
  minute = @minutes.last() else return false
  @name == before.name
    and @founding == before.founding
    and identical(@minutes, before.minutes + [minute])
    and match (motion, minute) {
      (:merger(asked), :merger(done)) => @follows_merger(before, asked, done)
      (:revival(asked), :revival(done)) => @follows_revival(before, asked, done)
      else => false
    }
}

pub spec fn Town.follows_merger(self, before: Town, motion: MergerMotion, minute: Merger) -> Bool {
  before.clubs.has(minute.first)
    and minute.first.id == motion.first
    and before.clubs.has(minute.second)
    and minute.second.id == motion.second
    and before.used_names() returns _
    and merger.merge(minute.first, minute.second, motion.terms, before.used_names()) returns merged
    and identical(minute, merged)
    and @clubs
      == before.clubs.filter(it => it.id != motion.first and it.id != motion.second)
        + [minute.society]
        + minute.splinters
}

pub spec fn Town.follows_revival(
  self,
  before: Town,
  motion: RevivalMotion,
  minute: Revival,
) -> Bool {
  others = before.clubs.filter(it => it.id != motion.club)
  before.clubs.has(minute.club)
    and minute.club.id == motion.club
    and minute.plan == motion.plan
    and before.used_names() returns _
    and revival.revive(minute.club, motion.plan, others, before.used_names()) returns revived
    and minute == revived
    and @clubs
      == others.filter(it => not minute.homecomers.has(it)) + [minute.society] + minute.splinters
}

pub fn Town.carry(edit self, motion: Motion) {
  claim succeeds == (old self).allows(motion)
  claim if fails { identical(self, old self) }
  claim if succeeds { @follows(old self, motion) }

  match motion {
    :merger(it) => @carry_merger(it)
    :revival(it) => @carry_revival(it)
  }
}

fn Town.carry_merger(edit self, motion: MergerMotion) {
  claim succeeds == (old self).allows_merger(motion)
  claim if fails { identical(self, old self) }
  claim if succeeds { @follows(old self, :merger(motion)) }

  // The clubs that weren't party to the motion go on just as they were.
  claim every club in old @clubs {
    club.id == motion.first or club.id == motion.second or @clubs.has(club)
  }

  if @minutes.size >= max_years { fail OutOfOrder.no_years_left }
  first = @club(motion.first) else fail OutOfOrder.no_such_club
  second = @club(motion.second) else fail OutOfOrder.no_such_club
  if first.id == second.id { fail OutOfOrder.same_club }

  minute = merger.merge(first, second, motion.terms, @used_names())
  proof a_merger_ends_its_two_clubs(@clubs, minute)
  proof no_members_id_is_negative(self, first)
  proof no_members_id_is_negative(self, second)
  @enact(:merger(minute))
}

fn Town.carry_revival(edit self, motion: RevivalMotion) {
  claim succeeds == (old self).allows_revival(motion)
  claim if fails { identical(self, old self) }
  claim if succeeds { @follows(old self, :revival(motion)) }

  // No other club is ever broken up. It goes on just as it was, or all of it has come home.
  claim if succeeds {
    every other in old @clubs {
      other.id == motion.club
        or @clubs.has(other)
        or other.members.all(it => @minutes[@minutes.size - 1].society().members.has(it))
    }
  }

  if @minutes.size >= max_years { fail OutOfOrder.no_years_left }
  if @clubs.size == 1 { fail OutOfOrder.already_united }
  club = @club(motion.club) else fail OutOfOrder.no_such_club

  minute = revival.revive(club, motion.plan, @clubs_besides(motion.club), @used_names())
  proof a_revival_ends_its_club_and_homecomers(@clubs, minute)
  @enact(:revival(minute))
}

// Either kind of motion changes the town only through this.
fn Town.enact(edit self, take minute: Business) {
  spec begun = [(old minute).society()] + (old minute).splinters()
  proved require @minutes.size < 10 and is_in_order(minute)
  proved require every person: Person {
    places_in(@clubs.filter(it => minute.ends(it)), person) == places_in(begun, person)
  }

  proved require every i, club in begun { club.id == every_club(@founding, @minutes).size + i }
  proved require every club in begun {
    every founder in club.founders { was_founded(@founding, founder) }
  }

  claim @name == old @name and @founding == old @founding
  claim identical(@minutes, old @minutes + [old minute])
  claim @clubs == (old @clubs).filter(it => not (old minute).ends(it)) + begun

  proof the_others_keep_their_places(self, minute)
  minute.replace_clubs(edit @clubs)
  @minutes.push(minute)
}

// The clubs that go on and those that begin can stand side by side.
proof fn the_others_keep_their_places(town: Town, minute: Business) {
  spec so_far = every_club(town.founding, town.minutes)
  spec unmoved = town.clubs.filter(it => not minute.ends(it))
  spec begun = [minute.society()] + minute.splinters()

  require every i, club in begun { club.id == so_far.size + i }

  claim every_club(town.founding, town.minutes + [minute]) == so_far + begun
  claim (unmoved + begun).all_distinct(it => it.id)
  claim every person: Person {
    places_in(town.clubs, person)
      == places_in(unmoved, person) + places_in(town.clubs.filter(it => minute.ends(it)), person)
  } by {
    sum_of_two_heaps(
      town.clubs,
      it => not minute.ends(it),
      it => minute.ends(it),
      it => it.members.count_of(person),
    )
  }

  filter_keeps_apart(town.clubs, it => not minute.ends(it), it => it.id)
  prove every it in unmoved { it.id < so_far.size }
  prove begun.all_distinct(it => it.id)
}

proof fn a_merger_ends_its_two_clubs(listed: [Club], minute: Merger) {
  spec (first, second) = (minute.first, minute.second)
  spec ended = listed.filter(it => Business.merger(minute).ends(it))

  require listed.all_distinct(it => it.id)
  require listed.has(first) and listed.has(second) and first.id != second.id

  claim listed.filter(it => not Business.merger(minute).ends(it))
    == listed.filter(it => it.id != first.id and it.id != second.id)
  claim every person: Person {
    places_in(ended, person) == first.members.count_of(person) + second.members.count_of(person)
  } by {
    sum_of_two_heaps(
      ended,
      it => it.id == first.id,
      it => it.id == second.id,
      it => it.members.count_of(person),
    )
  }

  filter_keeps_apart(listed, it => Business.merger(minute).ends(it), it => it.id)
  only_one_has_its_id(ended, first)
  only_one_has_its_id(ended, second)
}

proof fn a_revival_ends_its_club_and_homecomers(listed: [Club], minute: Revival) {
  spec others = listed.filter(it => it.id != minute.club.id)
  spec ended = listed.filter(it => Business.revival(minute).ends(it))

  require listed.all_distinct(it => it.id) and listed.has(minute.club)
  require minute.homecomers
    == others.filter(it => revival.comes_home(it, minute.plan.revived, minute.society.traditions))

  claim listed.filter(it => not Business.revival(minute).ends(it))
    == others.filter(it => not minute.homecomers.has(it))
  claim every person: Person {
    places_in(ended, person)
      == minute.club.members.count_of(person) + places_in(minute.homecomers, person)
  } by {
    sum_of_two_heaps(
      ended,
      it => it.id == minute.club.id,
      it => it.id != minute.club.id,
      it => it.members.count_of(person),
    )
  }

  prove every it in listed {
    Business.revival(minute).ends(it) == (it.id == minute.club.id or minute.homecomers.has(it))
  }

  filter_keeps_apart(listed, it => Business.revival(minute).ends(it), it => it.id)
  only_one_has_its_id(ended, minute.club)
  filters_commute(listed, it => Business.revival(minute).ends(it), it => it.id != minute.club.id)
  filter_same(
    others,
    it => Business.revival(minute).ends(it),
    it => revival.comes_home(it, minute.plan.revived, minute.society.traditions),
  )
  prove ended.filter(it => it.id != minute.club.id) == minute.homecomers
  filters_combine(
    listed,
    it => it.id != minute.club.id,
    it => not minute.homecomers.has(it),
    it => not Business.revival(minute).ends(it),
  )
}

proof fn only_one_has_its_id(listed: [Club], club: Club) {
  require listed.all_distinct(it => it.id) and listed.has(club)
  claim listed.filter(it => it.id == club.id) == [club]
}

// So a link can spell whoever is picked for the chair.
proof fn no_members_id_is_negative(town: Town, club: Club) {
  require town.clubs.has(club)
  claim every person in club.members { person.id >= 0 }

  prove every person in club.members { places_in(town.clubs, person) > 0 }
  prove every person in club.members { roll(town.founding).has(person) }
}

// The town a year on, or none if the motion is refused.
pub fn Town.after(self, motion: Motion) -> Town? {
  claim (result is not none) == @allows(motion)
  claim if result is some(next) { next.follows(self, motion) }

  var next = copy self
  next.carry(motion) catch _ { return none }
  next
}

// The town after all of these motions, or none if any of them is refused.
pub spec fn Town.after_all(self, motions: [Motion]) -> Town? {
  claim if result is some(later) { later.minutes.size == @minutes.size + motions.size }

  last = motions.last() else return self
  (try @after_all(motions[..motions.size - 1])).after(last)
}

pub fn Town.year(self) -> Int { first_year + @minutes.size }

pub fn Town.is_settled(self) -> Bool {
  // The game isn't over while a motion could be carried, and goes on only with a year and two
  // clubs.
  claim every motion: Motion { not (result and @allows(motion)) }
  claim result or (@clubs.size >= 2 and @minutes.size < 10)

  @clubs.size <= 1 or @minutes.size >= max_years
}

// The register and the family tree rely on each person's id being their place here.
pub fn Town.census(self) -> List<Person> {
  claim every i, person in result { person.id == i }
  claim every person: Person { places_in(@clubs, person) == Int(result.has(person)) }

  @founding.flat_map(club => club.members)
}

pub fn Town.club(self, id: Int) -> Club? {
  claim every club in @clubs {
    if club.id == id { result == some(club) }
  }

  claim if result is some(club) { club.id == id and @clubs.has(club) }

  @clubs.first_where(it => it.id == id)
}

pub fn Town.clubs_besides(self, id: Int) -> List<Club> { @clubs.filter(it => it.id != id) }

// Look for someone by their number, and you find them in exactly one club.
pub proof fn everyone_has_one_club(town: Town, id: Int) {
  require 0 <= id < roll(town.founding).size
  claim town.clubs.count(club => club.members.any(it => it.id == id)) == 1

  // The person has one place, and nobody else in any club has their number.
  spec person = roll(town.founding)[id]
  prove places_in(town.clubs, person) == 1
  prove every club in town.clubs {
    every member in club.members { roll(town.founding).has(member) }
  }

  prove town.clubs.count(club => club.members.has(person)) == 1
  count_same(
    town.clubs,
    club => club.members.any(it => it.id == id),
    club => club.members.has(person),
  )
}

// Each credit in any club's custom names a club that the town began with, and which had that part.
pub proof fn every_credit_is_to_a_founding_club(town: Town, club: Club, occasion: Occasion) {
  require town.clubs.has(club)
  claim every phrase in club.custom(occasion).phrases() {
    if phrase.source is some(founder) {
      club.founders.has(founder) and any origin in town.founding {
        origin.founders == [founder]
          and origin.traditions.has(Tradition { founder, matter: :custom(occasion) })
      }
    }
  }
}

pub fn Town.club_of(self, person: Person) -> Club {
  claim @clubs.has(result) and result.members.has(person)

  @clubs.first_where(club => club.members.has(person)) else panic("nobody is ever lost")
}

// Every club that there has ever been, oldest first.
pub fn Town.all_clubs(self) -> List<Club> {
  claim result == every_club(@founding, @minutes)

  @founding + @minutes.flat_map(minute => minute.successors())
}

pub fn Town.used_names(self) -> List<Name> {
  claim result == every_club(@founding, @minutes).map(club => club.name)

  @all_clubs().map(club => club.name)
}

// A tie goes to the club with more founders behind it, and then to the younger.
pub fn Town.largest(self) -> Club {
  claim never panics
  claim @clubs.has(result) and @clubs.all(it => it.members.size <= result.members.size)

  @clubs.max_by(club => (club.members.size, club.founders.size, club.id))
    else panic("a town always has a club")
}

// The clubs that there were at the start, and after each year.
pub fn Town.clubs_by_year(self) -> List<List<Club>> {
  var years: List<List<Club>> = [@founding], current = @founding
  for minute in @minutes {
    minute.replace_clubs(edit current)
    years.push(current)
  }

  years
}
