// What's true of every town, and why a motion keeps it so.
part of town

// Look for someone by their number, and you find them in exactly one club.
pub proof fn everyone_has_one_club(town: Town, id: Int) {
  require 0 <= id < roll(town.founding).size
  claim town.clubs.count(club => club.members.any(it => it.id == id)) == 1

  // The person has one place, and nobody else in any club has their number.
  spec person = roll(town.founding)[id]
  prove every club in town.clubs {
    every member in club.members { roll(town.founding).has(member) }
  }

  prove town.clubs.count(club => club.members.has(person)) == 1
  count_same(
    town.clubs,
    club => club.members.any(it => it.id == id),
    club => club.members.has(person),
  )
}

// Each credit in any club's custom names a club that the town began with, and which had that part.
pub proof fn every_credit_is_to_a_founding_club(town: Town, club: Club, occasion: Occasion) {
  require town.clubs.has(club)
  claim every phrase in club.custom(occasion).phrases() {
    if phrase.source is some(founder) {
      club.founders.has(founder) and any origin in town.founding {
        origin.founders == [founder]
          and origin.traditions.has(Tradition { founder, matter: :custom(occasion) })
      }
    }
  }
}

// The clubs that go on and those that begin can stand side by side.
proof fn the_others_keep_their_places(town: Town, minute: Business) {
  spec so_far = every_club(town.founding, town.minutes)
  spec unmoved = town.clubs.filter(it => not minute.ends(it))
  spec begun = [minute.society()] + minute.splinters()

  require every i, club in begun { club.id == so_far.size + i }

  claim every_club(town.founding, town.minutes + [minute]) == so_far + begun
  claim (unmoved + begun).all_distinct(it => it.id)
  claim every person: Person {
    places_in(town.clubs, person)
      == places_in(unmoved, person) + places_in(town.clubs.filter(it => minute.ends(it)), person)
  } by {
    sum_of_two_heaps(
      town.clubs,
      it => not minute.ends(it),
      it => minute.ends(it),
      it => it.members.count_of(person),
    )
  }

  filter_keeps_apart(town.clubs, it => not minute.ends(it), it => it.id)
}

proof fn a_merger_ends_its_two_clubs(listed: [Club], minute: Merger) {
  spec (first, second) = (minute.first, minute.second)
  spec ended = listed.filter(it => Business.merger(minute).ends(it))

  require listed.all_distinct(it => it.id)
  require listed.has(first) and listed.has(second) and first.id != second.id

  claim listed.filter(it => not Business.merger(minute).ends(it))
    == listed.filter(it => it.id != first.id and it.id != second.id)
  claim every person: Person {
    places_in(ended, person) == first.members.count_of(person) + second.members.count_of(person)
  } by {
    sum_of_two_heaps(
      ended,
      it => it.id == first.id,
      it => it.id == second.id,
      it => it.members.count_of(person),
    )
  }

  only_one_has_its_id(ended, first)
  only_one_has_its_id(ended, second)
}

proof fn a_revival_ends_its_club_and_homecomers(listed: [Club], minute: Revival) {
  spec others = listed.filter(it => it.id != minute.club.id)
  spec ended = listed.filter(it => Business.revival(minute).ends(it))

  require listed.all_distinct(it => it.id) and listed.has(minute.club)
  require minute.homecomers
    == others.filter(it => revival.comes_home(it, minute.plan.revived, minute.society.traditions))

  claim listed.filter(it => not Business.revival(minute).ends(it))
    == others.filter(it => not minute.homecomers.has(it))
  claim every person: Person {
    places_in(ended, person)
      == minute.club.members.count_of(person) + places_in(minute.homecomers, person)
  } by {
    sum_of_two_heaps(
      ended,
      it => it.id == minute.club.id,
      it => it.id != minute.club.id,
      it => it.members.count_of(person),
    )
  }

  prove every it in listed {
    Business.revival(minute).ends(it) == (it.id == minute.club.id or minute.homecomers.has(it))
  }

  only_one_has_its_id(ended, minute.club)
  filters_commute(listed, it => Business.revival(minute).ends(it), it => it.id != minute.club.id)
  filter_same(
    others,
    it => Business.revival(minute).ends(it),
    it => revival.comes_home(it, minute.plan.revived, minute.society.traditions),
  )
  prove ended.filter(it => it.id != minute.club.id) == minute.homecomers
  filters_combine(
    listed,
    it => it.id != minute.club.id,
    it => not minute.homecomers.has(it),
    it => not Business.revival(minute).ends(it),
  )
}

proof fn only_one_has_its_id(listed: [Club], club: Club) {
  require listed.all_distinct(it => it.id) and listed.has(club)
  claim listed.filter(it => it.id == club.id) == [club]
}

// So a link can spell whoever is picked for the chair.
proof fn no_members_id_is_negative(town: Town, club: Club) {
  require town.clubs.has(club)
  claim every person in club.members { person.id >= 0 }

  // They're on the founding roll, which is numbered from 0.
  prove every person in club.members { roll(town.founding).has(person) }
}
