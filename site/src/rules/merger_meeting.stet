// A merger that's still being argued over, and what would come of it.
import ./clashes { Clash, Ruling }
import ./clubs { Club }
import ./customs { Custom }
import ./merger { Objection, Terms }
import ./names
import ./people { Person }
import ./traditions { Occasion, Topic, Tradition }

pub data MergerMeeting { first: Club, second: Club, terms: Terms }

pub fn MergerMeeting.agenda(self) -> List<Clash> { clashes.between(@first, @second) }

pub fn MergerMeeting.kept(self) -> List<Tradition> {
  clashes.surviving(@first, @second, @terms.rulings)
}

pub fn MergerMeeting.attendance(self) -> List<Person> { @first.members + @second.members }

pub fn MergerMeeting.leavers(self) -> List<Person> {
  spec left = clashes.surviving(@first, @second, @terms.rulings)
  claim result == (@first.members + @second.members).filter(it => it.would_leave(left))

  kept = @kept()
  @first.leavers(kept) + @second.leavers(kept)
}

pub fn MergerMeeting.objection(self) -> Objection? {
  // The page goes by this, so it never bars a merger that the rules allow.
  claim (result is none) == merger.can_merge(@first, @second, @terms)

  merger.objection(@first, @second, @terms)
}

// The forecast names just the people who go when the motion is carried.
pub proof fn forecast_comes_true(meeting: MergerMeeting, used: [names.Name], person: Person) {
  require meeting.objection() is none and meeting.attendance().has(person)
  claim meeting.leavers().has(person)
    != merger.merge(meeting.first, meeting.second, meeting.terms, used).society.members.has(person)
}

// The list is the splinters' rolls, so its count is right too, and it has no stranger on it.
pub proof fn forecast_is_the_splinters(meeting: MergerMeeting, used: [names.Name]) {
  claim if merger.merge(meeting.first, meeting.second, meeting.terms, used) returns minute {
    meeting.leavers() == minute.leavers()
  }
}

// Whoever would walk out is counted under at least one of the answers that have been chosen.
pub proof fn every_leaver_is_counted(meeting: MergerMeeting, person: Person) {
  require meeting.leavers().has(person)

  // This only says that working out the counts doesn't run out of memory.
  require every topic: Topic {
    every ruling: Ruling {
      meeting.supposing(topic, ruling) returns _
        and clashes.surviving(
          meeting.first,
          meeting.second,
          meeting.supposing(topic, ruling).terms.rulings,
        ) returns _
    }
  }

  claim any topic: Topic { meeting.answers_for(person, topic) }

  // They could bear their own club, so they've lost something that it had.
  (first, second) = (meeting.first, meeting.second)
  kept = clashes.surviving(first, second, meeting.terms.rulings)
  own = if first.members.has(person) { first.traditions } else { second.traditions }
  prove person.would_leave(kept) and not person.would_leave(own)
  prove any it in person.attachments {
    own.has(person.tradition(it)) and not kept.has(person.tradition(it))
  }

  if person.attachments.first_where(
    it => own.has(person.tradition(it)) and not kept.has(person.tradition(it))
  ) is some(attachment) {
    a_loss_is_answered_for(meeting, person, person.tradition(attachment))
  }
}

proof fn a_loss_is_answered_for(meeting: MergerMeeting, person: Person, lost: Tradition) {
  spec kept = clashes.surviving(meeting.first, meeting.second, meeting.terms.rulings)

  require person.would_leave(kept) and person.cherishes(lost) and not kept.has(lost)
  require meeting.first.traditions.has(lost) or meeting.second.traditions.has(lost)

  claim meeting.answers_for(person, lost.topic())

  if meeting.terms.rulings.get(lost.topic()) is some(ruling) {
    ruled = meeting.kept_under(lost.topic(), ruling)
    prove every it: Tradition { ruled.has(it) == kept.has(it) }
    people.more_kept_is_less_lost(person, ruled, kept)
    prove person.would_leave(ruled)
  }
}

// The answer that has been chosen on this topic counts this person. The compromise shows no count.
spec fn MergerMeeting.answers_for(self, person: Person, topic: Topic) -> Bool {
  ruling = @terms.rulings.get(topic) else return false
  clashes.is_clash(@first, @second, topic)
    and ruling != :both
    and (@drives_out(person, topic, ruling) or @helps_drive_out(person, topic, ruling))
}

spec fn MergerMeeting.drives_out(self, person: Person, topic: Topic, ruling: Ruling) -> Bool {
  person.would_leave(@kept_under(topic, ruling))
    and not person.would_leave(@kept_under(topic, :both))
}

spec fn MergerMeeting.helps_drive_out(self, person: Person, topic: Topic, ruling: Ruling) -> Bool {
  spared = @kept_under(topic, :both)
  person.would_leave(spared) and would_miss(person, spared, @kept_under(topic, ruling))
}

spec fn MergerMeeting.kept_under(self, topic: Topic, ruling: Ruling) -> [Tradition] {
  clashes.surviving(@first, @second, @supposing(topic, ruling).terms.rulings)
}

// How many people this ruling would drive out, besides those whom the other rulings do.
pub fn MergerMeeting.cost_of(self, topic: Topic, ruling: Ruling) -> Int {
  spec ruled = @kept_under(topic, ruling)
  spec spared = @kept_under(topic, :both)
  claim result == (@first.members + @second.members).count(it => @drives_out(it, topic, ruling))

  cost = @supposing(topic, ruling).leavers().size - @supposing(topic, :both).leavers().size
  prove every person in @first.members + @second.members {
    if person.would_leave(spared) { person.would_leave(ruled) }
  } by {
    people.more_kept_is_less_lost(person, ruled, spared)
  }

  cost
}

// How many of those whom the other rulings drive out cherish something that this one would drop.
pub fn MergerMeeting.share_of(self, topic: Topic, ruling: Ruling) -> Int {
  claim result
    == (@first.members + @second.members).count(it => @helps_drive_out(it, topic, ruling))

  (ruled, spared) = (@supposing(topic, ruling).kept(), @supposing(topic, :both).kept())
  dropped = spared.filter(it => not ruled.has(it))
  prove every person in @first.members + @second.members {
    dropped.any(it => person.cherishes(it)) == would_miss(person, spared, ruled)
  }

  @attendance()
    .count(person => person.would_leave(spared) and dropped.any(it => person.cherishes(it)))
}

fn MergerMeeting.supposing(self, topic: Topic, ruling: Ruling) -> MergerMeeting {
  claim result.first == @first and result.second == @second
  claim every other: Topic {
    result.terms.rulings.get(other)
      == if other == topic { some(ruling) } else { @terms.rulings.get(other) }
  }

  var supposed = copy self
  supposed.terms.rulings[topic] = ruling
  supposed
}

// Whether the year's one compromise has gone to some other topic.
pub fn MergerMeeting.is_compromise_spent(self, topic: Topic) -> Bool {
  @terms.rulings.any((other, ruling) => other != topic and ruling == :both)
}

// Those present who cherish something that this ruling would save and its opposite would drop.
pub fn MergerMeeting.supporters(self, clash: Clash, ruling: Ruling) -> List<Person> {
  claim every person: Person {
    result.has(person)
      == ((@first.members + @second.members).has(person) and match ruling {
        :first => would_miss(person, clash.first, clash.second)
        :second => would_miss(person, clash.second, clash.first)
        :both => would_miss(person, clash.first, clash.second)
          or would_miss(person, clash.second, clash.first)
      })
  }

  at_stake = clash.outcome(ruling).filter(it => not (clash.first.has(it) and clash.second.has(it)))
  @attendance().filter(person => at_stake.any(it => person.hearts_for(it) > 0))
}

spec fn would_miss(person: Person, ways: [Tradition], instead: [Tradition]) -> Bool {
  any attachment in person.attachments {
    ways.has(person.tradition(attachment)) and not instead.has(person.tradition(attachment))
  }
}

// The custom as it stands, without the parts that are still in dispute.
pub fn MergerMeeting.agreed_custom(self, occasion: Occasion) -> Custom {
  disputed = @agenda().map(clash => clash.topic).filter(topic => not @terms.rulings.has(topic))
  customs.custom_for(occasion, @kept().filter(it => not disputed.has(it.topic())))
}
