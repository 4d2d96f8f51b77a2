// One way to spend a year: two clubs become one, and those who can't bear it bud off.
import ./clashes { Ruling, Rulings }
import ./clubs { Club }
import ./founders { Founder }
import ./names { Name }
import ./people { Person }
import ./rolls { places_in }
import ./traditions { Topic, Tradition }
import ./walkouts { bud, carries_on, someone_stays, walkout }

pub type Side = first | second

// `named_after` is the club whose name goes in front, and `chair` is the id of the person who's
// picked to take the chair, if anyone is.
pub data Terms { rulings: Rulings = Map(), named_after: Side = :first, chair: Int? = none }

pub type Objection =
  | unsettled(clashes: Int)
  | too_many_compromises
  | deserted(Side)
  | no_such_chair
  | chair_would_leave(Person)

pub data Merger { first: Club, second: Club, terms: Terms, society: Club, splinters: List<Club> }

pub fn Merger.successors(self) -> List<Club> { [@society] + @splinters }

pub fn Merger.leavers(self) -> List<Person> { @splinters.flat_map(club => club.members) }

pub fn Merger.dropped(self) -> List<Tradition> {
  claim every tradition: Tradition {
    result.has(tradition)
      == ((@first.traditions.has(tradition) or @second.traditions.has(tradition))
        and not @society.traditions.has(tradition))
  }

  claim result.all_distinct(it => it)

  pooled = clashes.surviving(@first, @second, Map())
  pooled.filter(it => not @society.traditions.has(it))
}

// The member of either club who has been picked for the chair.
pub fn nominee(first: Club, second: Club, chair: Int?) -> Person? {
  claim (result is none) == not (first.members + second.members).any(it => chair == some(it.id))
  claim if result is some(person) {
    chair == some(person.id) and (first.members + second.members).has(person)
  }

  id = try chair
  if first.members.first_where(it => it.id == id) is some(person) { return person }
  second.members.first_where(it => it.id == id)
}

// Why these terms can't be carried, if they can't.
pub fn objection(first: Club, second: Club, terms: Terms) -> Objection? {
  spec left = clashes.surviving(first, second, terms.rulings)

  claim (result is none) == can_merge(first, second, terms)

  // The reason that's given is a true one.
  claim match result {
    none => true
    some(:deserted(:first)) => not someone_stays(first, left)
    some(:deserted(:second)) => not someone_stays(second, left)
    some(:no_such_chair) => terms.chair is not none and nominee(first, second, terms.chair) is none
    some(:chair_would_leave(person)) =>
      nominee(first, second, terms.chair) == some(person) and person.would_leave(left)
    some(:too_many_compromises) => not is_firm_enough(first, second, terms.rulings)
    some(:unsettled(count)) => count > 0
      and count == clashes.between(first, second).count(it => not terms.rulings.has(it.topic))
  }

  rulings = terms.rulings
  kept = clashes.surviving(first, second, rulings)
  if first.stayers(kept).is_empty() { return :deserted(:first) }
  if second.stayers(kept).is_empty() { return :deserted(:second) }

  if terms.chair is not none {
    person = nominee(first, second, terms.chair) else return :no_such_chair
    if person.would_leave(kept) { return :chair_would_leave(person) }
  }

  agenda = clashes.between(first, second)
  compromises = agenda.filter(clash => rulings.get(clash.topic) == some(:both))
  prove every clash in compromises {
    left.count(it => it.topic() == clash.topic) == clash.ways()
  } by {
    clashes.compromise_keeps_all(first, second, rulings, clash)
  }

  prove every clash in compromises { is_compromise(first, second, rulings, clash.topic) }
  prove compromises.all_distinct(it => it.topic)
  prove if compromises.size > 1 { compromises[0].topic != compromises[1].topic }
  prove every topic: Topic {
    if is_compromise(first, second, rulings, topic) { compromises.any(it => it.topic == topic) }
  }

  if compromises.size > 1 or compromises.any(clash => not clash.can_compromise()) {
    return :too_many_compromises
  }

  // These are the two halves of can_merge that are left. The search is unsteady with both at once.
  unsettled = agenda.count(clash => not rulings.has(clash.topic))
  prove is_firm_enough(first, second, rulings)
  prove (unsettled == 0) == is_all_settled(first, second, rulings)
  if unsettled > 0 { :unsettled(unsettled) } else { none }
}

pub spec fn can_merge(first: Club, second: Club, terms: Terms) -> Bool {
  kept = clashes.surviving(first, second, terms.rulings)
  someone_stays(first, kept)
    and someone_stays(second, kept)
    and is_all_settled(first, second, terms.rulings)
    and is_firm_enough(first, second, terms.rulings)
    and (terms.chair is none
      or (nominee(first, second, terms.chair) is some(person) and not person.would_leave(kept)))
}

pub spec fn is_all_settled(first: Club, second: Club, rulings: Rulings) -> Bool {
  every topic: Topic {
    if clashes.is_clash(first, second, topic) { rulings.has(topic) }
  }
}

// At most one clash is settled by keeping both ways, and that leaves at most three on its topic.
pub spec fn is_firm_enough(first: Club, second: Club, rulings: Rulings) -> Bool {
  every topic: Topic {
    if is_compromise(first, second, rulings, topic) {
      clashes.surviving(first, second, rulings).count(it => it.topic() == topic) <= 3
        and every other: Topic {
          other == topic or not is_compromise(first, second, rulings, other)
        }
    }
  }
}

spec fn is_compromise(first: Club, second: Club, rulings: Rulings, topic: Topic) -> Bool {
  clashes.is_clash(first, second, topic) and rulings.get(topic) == some(Ruling.both)
}

proof fn fair_terms_are_workable(first: Club, second: Club, rulings: Rulings) {
  require is_all_settled(first, second, rulings) and is_firm_enough(first, second, rulings)

  spec kept = clashes.surviving(first, second, rulings)
  claim clubs.is_workable(kept)

  prove every topic: Topic { kept.count(it => it.topic() == topic) <= 3 } by {
    if not is_compromise(first, second, rulings, topic) {
      clashes.others_dont_grow(first, second, rulings, topic)
    }
  }
}

pub fn society_name(first: Club, second: Club, named_after: Side, used: [Name]) -> Name {
  match named_after {
    :first => names.for_union(first.name, second.name, used)
    :second => names.for_union(second.name, first.name, used)
  }
}

// `used` has the name of every club so far. A club's id is its place in that list.
pub fn merge(first: Club, second: Club, terms: Terms, used: [Name]) -> Merger {
  spec kept = clashes.surviving(first, second, terms.rulings)
  spec everyone = first.members + second.members

  claim succeeds == (objection(first, second, terms) is none)
  claim succeeds == can_merge(first, second, terms)
  claim if succeeds {
    result.first == first and result.second == second and identical(result.terms, terms)
  }

  claim if succeeds { result.society.traditions == kept }

  // Nobody is lost or duplicated.
  claim if succeeds {
    every person: Person {
      places_in(result.successors(), person) == everyone.count_of(person)
    }
  }

  // People leave if their loss is beyond their tolerance, and for no other reason.
  claim if succeeds {
    every person in everyone {
      result.society.members.has(person) == not person.would_leave(kept)
    }
  }

  claim if succeeds {
    every club in result.splinters {
      every person in club.members { person.would_leave(kept) }
    }
  }

  // Whoever walks out has lost something that they cherish, and that they had until now.
  claim if succeeds {
    every club in result.splinters {
      every person in club.members {
        any attachment in person.attachments {
          club.traditions.has(person.tradition(attachment))
            and not kept.has(person.tradition(attachment))
        }
      }
    }
  }

  // The society descends from the founders of both clubs, and a splinter from those of its parent.
  claim if succeeds {
    every founder: Founder {
      result.society.founders.has(founder)
        == (first.founders.has(founder) or second.founders.has(founder))
    }
  }

  claim if succeeds {
    every club in result.splinters { carries_on(club, first) or carries_on(club, second) }
  }

  // Those who walk out of one club form one splinter, with nobody else in it.
  claim if succeeds {
    result.splinters.map(club => club.members) == walkout(first, kept) + walkout(second, kept)
  }

  // The society's chair is picked by these terms or not at all, whatever was picked before.
  claim if succeeds { result.society.picked_chair?.id == terms.chair }

  // It's a merger, and not a takeover.
  claim if succeeds {
    first.members.any(it => result.society.members.has(it))
      and second.members.any(it => result.society.members.has(it))
  }

  // The new clubs take the next ids.
  claim if succeeds {
    every i, club in result.successors() { club.id == used.size + i }
  }

  // The rulings matter only for what they keep.
  claim if succeeds {
    regroup(first, second, kept, terms.named_after, terms.chair, used) returns _
      and (result.society, result.splinters)
        == regroup(first, second, kept, terms.named_after, terms.chair, used)
  }

  if objection(first, second, terms) is some(reason) { fail reason }
  traditions = clashes.surviving(first, second, terms.rulings)
  proof fair_terms_are_workable(first, second, terms.rulings)
  (society, splinters) = regroup(first, second, traditions, terms.named_after, terms.chair, used)
  Merger { first, second, terms, society, splinters }
}

// A pick never keeps anyone in or drives them out, and changes nothing else but the committee.
pub proof fn a_pick_changes_only_the_chair(first: Club, second: Club, terms: Terms, used: [Name]) {
  spec unpicked = Terms { ..terms, chair: none }
  claim if can_merge(first, second, terms) { can_merge(first, second, unpicked) }
  claim if merge(first, second, terms, used) returns ours
      and merge(first, second, unpicked, used) returns usual {
    ours.splinters == usual.splinters
      and ours.society.members == usual.society.members
      and ours.society.traditions == usual.society.traditions
      and ours.society.name == usual.society.name
      and ours.society.founders == usual.society.founders
  }
}

// The society and the splinters that two clubs become when they keep these traditions.
fn regroup(
  first: Club,
  second: Club,
  kept: [Tradition],
  named_after: Side,
  chair: Int?,
  used: [Name],
) -> (Club, List<Club>) {
  proved require kept.all(it => first.traditions.has(it) or second.traditions.has(it))
  proved require someone_stays(first, kept)
    and someone_stays(second, kept)
    and clubs.is_workable(kept)
  proved require if nominee(first, second, chair) is some(person) { not person.would_leave(kept) }

  name = society_name(first, second, named_after, used)
  society = clubs.union(used.size, name, first, second, kept, nominee(first, second, chair))

  var taken = used + [name], splinters = List<Club>()
  bud(edit splinters, edit taken, first, kept)
  bud(edit splinters, edit taken, second, kept)
  (society, splinters)
}
