// The other way to spend a year: a club brings back a lapsed tradition, and those who missed it
// may come home.
import ./clubs { Club }
import ./lists { count_after_dropping }
import ./names { Name }
import ./people { Person }
import ./rolls { places_in }
import ./traditions { Matter, Topic, Tradition, max_per_topic, on_topic }
import ./walkouts { bud, carries_on, someone_stays, walkout }

pub data Plan { revived: Tradition, given_up: Tradition? = none }

pub type Objection = not_lapsed | no_room | cant_be_given_up | deserted

// `society` is `club` as it goes on, and `homecomers` are the clubs that ended by joining it.
pub data Revival {
  club: Club,
  plan: Plan,
  homecomers: List<Club>,
  society: Club,
  splinters: List<Club>,
}

// What the club has once the plan is carried.
pub fn Plan.kept_by(self, club: Club) -> List<Tradition> {
  claim every tradition: Tradition {
    result.has(tradition)
      == (tradition == @revived
        or (club.traditions.has(tradition) and @given_up != some(tradition)))
  }

  claim result.last() == some(@revived)

  club.traditions.filter(it => @given_up != some(it)) + [@revived]
}

// The traditions of which one has to go to make room, or none of them if there's room already.
pub fn choices(club: Club, revived: Tradition) -> List<Tradition> {
  claim every tradition: Tradition {
    result.has(tradition) == must_choose_among(club, revived, tradition)
  }

  claim result.is_empty() == has_room(club, revived)

  rivals = on_topic(club.traditions, revived.topic())
  if rivals.size < max_per_topic { [] } else { rivals }
}

spec fn has_room(club: Club, revived: Tradition) -> Bool {
  club.traditions.count(it => it.topic() == revived.topic()) < 3
}

spec fn must_choose_among(club: Club, revived: Tradition, rival: Tradition) -> Bool {
  not has_room(club, revived) and club.traditions.has(rival) and rival.topic() == revived.topic()
}

pub spec fn can_revive(club: Club, plan: Plan) -> Bool {
  club.founders.has(plan.revived.founder)
    and not club.traditions.has(plan.revived)
    and someone_stays(club, plan.kept_by(club))
    and match plan.given_up {
      none => has_room(club, plan.revived)
      some(rival) => must_choose_among(club, plan.revived, rival)
    }
}

// Why this plan can't be carried, if it can't.
pub fn objection(club: Club, plan: Plan) -> Objection? {
  claim (result is none) == can_revive(club, plan)

  // The reason that's given is a true one.
  claim match result {
    none => true
    some(:not_lapsed) => not club.has_lapsed(plan.revived)
    some(:no_room) => plan.given_up is none and not has_room(club, plan.revived)
    some(:cant_be_given_up) =>
      plan.given_up is some(rival) and not must_choose_among(club, plan.revived, rival)
    some(:deserted) => not someone_stays(club, plan.kept_by(club))
  }

  if not club.has_lapsed(plan.revived) { return :not_lapsed }
  rivals = choices(club, plan.revived)
  if plan.given_up is none and not rivals.is_empty() { return :no_room }
  if plan.given_up is some(rival) and not rivals.has(rival) { return :cant_be_given_up }
  if club.stayers(plan.kept_by(club)).is_empty() { :deserted } else { none }
}

proof fn fair_plans_are_workable(club: Club, plan: Plan) {
  require can_revive(club, plan)

  spec kept = plan.kept_by(club)
  claim clubs.is_workable(kept)

  prove every topic: Topic { kept.count(it => it.topic() == topic) <= 3 } by {
    count_after_dropping(
      club.traditions,
      it => plan.given_up != some(it),
      it => it.topic() == topic,
    )
  }

  prove kept.all_distinct(it => it)
  prove every matter: Matter { kept.any(it => it.matter == matter) }
}

proof fn only_a_loss_drives_out(club: Club, plan: Plan, person: Person) {
  require club.members.has(person) and person.would_leave(plan.kept_by(club))
  claim plan.given_up is some(lost) and person.cherishes(lost)
}

pub fn comes_home(other: Club, revived: Tradition, kept: [Tradition]) -> Bool {
  claim result
    == ((any member in other.members { member.cherishes(revived) })
      and every member in other.members { not member.would_leave(kept) })

  other.members.any(it => it.cherishes(revived)) and other.leavers(kept).is_empty()
}

// `others` are the town's other clubs. `used` has the name of every club so far, and a club's id is
// its place in that list.
pub fn revive(club: Club, plan: Plan, others: [Club], used: [Name]) -> Revival {
  spec left = plan.kept_by(club)

  claim succeeds == can_revive(club, plan)
  claim if succeeds { result.club == club and result.plan == plan }

  // It keeps its name and its badge, and those who come home bring nothing with them.
  claim if succeeds {
    result.society.name == club.name
      and result.society.founders == club.founders
      and result.society.traditions == left
  }

  // A picked chair is kept unless they walk out, and no pick comes home with another club.
  claim if succeeds { result.society.picked_chair == staying_chair(club, left) }

  // A club comes home exactly when the rule says, and then all of it joins those who stay.
  claim if succeeds {
    result.homecomers == others.filter(it => comes_home(it, plan.revived, left))
      and result.society.members
        == club.members.filter(it => not it.would_leave(left))
          + result.homecomers.flat_map(it => it.members)
  }

  claim if succeeds {
    every other in result.homecomers { other.members.all(it => result.society.members.has(it)) }
  }

  // Nobody is lost or duplicated.
  claim if succeeds {
    every person: Person {
      places_in([result.society] + result.splinters, person)
        == club.members.count_of(person) + places_in(result.homecomers, person)
    }
  }

  // Those who can't bear it form one splinter, with nobody else in it, and carry on as before.
  claim if succeeds {
    result.splinters.map(it => it.members) == walkout(club, left)
      and result.splinters.all(it => carries_on(it, club))
  }

  // Nobody is driven out by what comes back, but only by giving up something that they cherish.
  claim if succeeds {
    every splinter in result.splinters {
      every person in splinter.members { plan.given_up is some(lost) and person.cherishes(lost) }
    }
  }

  // The new clubs take the next ids.
  claim if succeeds {
    every i, it in [result.society] + result.splinters { it.id == used.size + i }
  }

  if objection(club, plan) is some(reason) { fail reason }
  kept = plan.kept_by(club)
  homecomers = others.filter(it => comes_home(it, plan.revived, kept))
  proof fair_plans_are_workable(club, plan)
  society = take_in(club, kept, homecomers, used.size)
  splinters = splinters_from(club, kept, used + [club.name])
  prove every person in club.members {
    if person.would_leave(kept) { plan.given_up is some(lost) and person.cherishes(lost) }
  } by {
    only_a_loss_drives_out(club, plan, person)
  }

  Revival { club, plan, homecomers, society, splinters }
}

spec fn staying_chair(club: Club, kept: [Tradition]) -> Person? {
  person = try club.picked_chair
  if person.would_leave(kept) { none } else { person }
}

fn take_in(club: Club, kept: [Tradition], homecomers: [Club], id: Int) -> Club {
  proved require kept.all(it => club.founders.has(it.founder)) and clubs.is_workable(kept)
  proved require someone_stays(club, kept)
  proved require homecomers.all(other => other.members.all(it => not it.would_leave(kept)))

  spec stayers = club.members.filter(it => not it.would_leave(kept))
  claim result.id == id and result.name == club.name and result.founders == club.founders
  claim result.traditions == kept and result.picked_chair == staying_chair(club, kept)
  claim result.members == stayers + homecomers.flat_map(it => it.members)
  claim every other in homecomers { other.members.all(it => result.members.has(it)) }
  claim every person: Person {
    result.members.count_of(person) == stayers.count_of(person) + places_in(homecomers, person)
  } by {
    rolls.places_are_on_the_roll(homecomers, person)
  }

  club.renewed(id, kept, homecomers.flat_map(it => it.members))
}

// There's one, or none if everyone stays.
fn splinters_from(club: Club, kept: [Tradition], take used: List<Name>) -> List<Club> {
  spec leavers = club.members.filter(it => it.would_leave(kept))
  claim result.map(it => it.members) == walkout(club, kept)
  claim every splinter in result {
    carries_on(splinter, club) and splinter.members == leavers and splinter.id == (old used).size
  }

  claim result.size <= 1
  claim every person: Person { places_in(result, person) == leavers.count_of(person) }

  var splinters = List<Club>()
  bud(edit splinters, edit used, club, kept)
  splinters
}
