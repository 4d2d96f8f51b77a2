// Whether two clubs could be merged on any terms at all.
import ./clashes { Ruling, Rulings, is_clash, surviving }
import ./clubs { Club }
import ./merger { Terms, can_merge }
import ./people { Person }
import ./traditions { Topic }

// A merger needs only one member from each side, and two people care about few matters. So it's
// much quicker to try each pair than to try every way of settling a long agenda.
pub fn is_deadlocked(first: Club, second: Club) -> Bool {
  claim result == every terms: Terms { not can_merge(first, second, terms) }

  agenda = clashes.between(first, second).map(it => it.topic)
  for i, one in first.members {
    invariant every terms: Terms {
      every earlier in first.members[..i] {
        every other in second.members { not keeps(first, second, earlier, other, terms) }
      }
    }

    for j, other in second.members {
      invariant every terms: Terms {
        every earlier in second.members[..j] { not keeps(first, second, one, earlier, terms) }
      }

      if can_keep(first, second, one, other, agenda, Map()) { return false }
    }
  }

  true
}

// Whether the matters that are still open can be settled so that both of these people stay.
fn can_keep(
  first: Club,
  second: Club,
  one: Person,
  other: Person,
  open: [Topic],
  rulings: Rulings,
) -> Bool {
  proved require every topic in open { is_clash(first, second, topic) }
  proved require every topic: Topic {
    if is_clash(first, second, topic) { open.has(topic) or rulings.has(topic) }
  }

  proved require first.members.has(one) and second.members.has(other)

  claim if result {
    any terms: Terms { can_merge(first, second, terms) }
  }

  claim every terms: Terms {
    if keeps(first, second, one, other, terms) and leads_to(rulings, terms, one, other) { result }
  }

  kept = surviving(first, second, rulings)
  prove every terms: Terms {
    if keeps(first, second, one, other, terms) and leads_to(rulings, terms, one, other) {
      not one.would_leave(kept)
        and not other.would_leave(kept)
        and merger.is_firm_enough(first, second, rulings)
    }
  } by {
    loses_no_more(first, second, one, rulings, terms.rulings)
    loses_no_more(first, second, other, rulings, terms.rulings)
    is_no_softer(first, second, rulings, terms.rulings)
  }

  if one.would_leave(kept) or other.would_leave(kept) { return false }
  topic = open.first() else return merger.objection(first, second, Terms { rulings }) is none

  rest = open[1..]
  if can_keep(first, second, one, other, rest, adding(rulings, topic, :first)) { return true }

  // Another ruling can only help if one of them cares.
  if not cares_about(one, topic) and not cares_about(other, topic) { return false }
  can_keep(first, second, one, other, rest, adding(rulings, topic, :second))
    or can_keep(first, second, one, other, rest, adding(rulings, topic, :both))
}

fn adding(rulings: Rulings, topic: Topic, ruling: Ruling) -> Rulings {
  claim every other: Topic {
    result.get(other) == if other == topic { some(ruling) } else { rulings.get(other) }
  }

  var more = copy rulings
  more[topic] = ruling
  more
}

fn cares_about(person: Person, topic: Topic) -> Bool {
  person.attachments.any(it => person.tradition(it).topic() == topic)
}

// The rules allow these terms, and both of these people stay under them.
spec fn keeps(first: Club, second: Club, one: Person, other: Person, terms: Terms) -> Bool {
  kept = surviving(first, second, terms.rulings)
  can_merge(first, second, terms) and not one.would_leave(kept) and not other.would_leave(kept)
}

// The rulings so far agree with these terms, or give the first club what neither person cares
// about.
spec fn leads_to(rulings: Rulings, terms: Terms, one: Person, other: Person) -> Bool {
  every topic: Topic {
    rulings.get(topic) is none
      or rulings.get(topic) == terms.rulings.get(topic)
      or (rulings.get(topic) == some(Ruling.first)
        and not cares_about(one, topic)
        and not cares_about(other, topic))
  }
}

proof fn loses_no_more(
  first: Club,
  second: Club,
  person: Person,
  rulings: Rulings,
  model: Rulings,
) {
  require every topic: Topic {
    if cares_about(person, topic) {
      rulings.get(topic) is none or rulings.get(topic) == model.get(topic)
    }
  }

  spec ours = surviving(first, second, rulings)
  spec theirs = surviving(first, second, model)
  claim person.loss(ours) <= person.loss(theirs)

  prove every it in person.attachments {
    if theirs.has(person.tradition(it)) { ours.has(person.tradition(it)) }
  }
}

proof fn is_no_softer(first: Club, second: Club, rulings: Rulings, model: Rulings) {
  require merger.is_firm_enough(first, second, model)
  require every topic: Topic {
    if rulings.get(topic) == some(Ruling.both) { model.get(topic) == some(Ruling.both) }
  }

  claim merger.is_firm_enough(first, second, rulings)

  prove every topic: Topic {
    if rulings.get(topic) == some(Ruling.both) {
      surviving(first, second, rulings).count(it => it.topic() == topic)
        == surviving(first, second, model).count(it => it.topic() == topic)
    }
  }
}
