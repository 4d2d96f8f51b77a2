// A merger that's still being argued over, and what would come of it.
import ./clashes { Clash, Ruling }
import ./clubs { Club }
import ./customs { Custom }
import ./merger { Objection, Terms }
import ./names
import ./people { Person }
import ./traditions { Occasion, Topic, Tradition }

part proofs/merger_meeting

pub data MergerMeeting { first: Club, second: Club, terms: Terms }

pub fn MergerMeeting.agenda(self) -> List<Clash> { clashes.between(@first, @second) }

pub fn MergerMeeting.kept(self) -> List<Tradition> {
  clashes.surviving(@first, @second, @terms.rulings)
}

pub fn MergerMeeting.attendance(self) -> List<Person> { @first.members + @second.members }

pub fn MergerMeeting.leavers(self) -> List<Person> {
  spec left = clashes.surviving(@first, @second, @terms.rulings)
  claim result == (@first.members + @second.members).filter(it => it.would_leave(left))

  kept = @kept()
  @first.leavers(kept) + @second.leavers(kept)
}

pub fn MergerMeeting.objection(self) -> Objection? {
  // The page goes by this, so it never bars a merger that the rules allow.
  claim (result is none) == merger.can_merge(@first, @second, @terms)

  merger.objection(@first, @second, @terms)
}

// An answer's "Drives out": those who would go under it, but would stay if both ways were kept.
pub fn MergerMeeting.drives_out_count(self, topic: Topic, ruling: Ruling) -> Int {
  claim result == (@first.members + @second.members).count(it => @drives_out(it, topic, ruling))

  (ruled, spared) = (@supposing(topic, ruling).kept(), @supposing(topic, :both).kept())
  @attendance().count(person => person.would_leave(ruled) and not person.would_leave(spared))
}

// An answer's "helps drive out": those who cherish something that it drops, but would go even if
// both ways were kept.
pub fn MergerMeeting.helps_drive_out_count(self, topic: Topic, ruling: Ruling) -> Int {
  claim result
    == (@first.members + @second.members).count(it => @helps_drive_out(it, topic, ruling))

  (ruled, spared) = (@supposing(topic, ruling).kept(), @supposing(topic, :both).kept())
  dropped = spared.filter(it => not ruled.has(it))
  prove every person in @first.members + @second.members {
    dropped.any(it => person.cherishes(it)) == would_miss(person, spared, ruled)
  }

  @attendance()
    .count(person => person.would_leave(spared) and dropped.any(it => person.cherishes(it)))
}

// Whether the year's one compromise has gone to some other topic.
pub fn MergerMeeting.is_compromise_spent(self, topic: Topic) -> Bool {
  @terms.rulings.any((other, ruling) => other != topic and ruling == :both)
}

// An answer's faces: those present who cherish something that it keeps and its opposite drops.
pub fn MergerMeeting.supporters(self, clash: Clash, ruling: Ruling) -> List<Person> {
  claim every person: Person {
    result.has(person)
      == ((@first.members + @second.members).has(person) and match ruling {
        :first => would_miss(person, clash.first, clash.second)
        :second => would_miss(person, clash.second, clash.first)
        :both => would_miss(person, clash.first, clash.second)
          or would_miss(person, clash.second, clash.first)
      })
  }

  at_stake = clash.outcome(ruling).filter(it => not (clash.first.has(it) and clash.second.has(it)))
  @attendance().filter(person => at_stake.any(it => person.cherishes(it)))
}

// The custom as it stands, without the parts that are still in dispute.
pub fn MergerMeeting.agreed_custom(self, occasion: Occasion) -> Custom {
  disputed = @agenda().map(clash => clash.topic).filter(topic => not @terms.rulings.has(topic))
  customs.custom_for(occasion, @kept().filter(it => not disputed.has(it.topic())))
}

fn MergerMeeting.supposing(self, topic: Topic, ruling: Ruling) -> MergerMeeting {
  claim result.first == @first and result.second == @second
  claim every other: Topic {
    result.terms.rulings.get(other)
      == if other == topic { some(ruling) } else { @terms.rulings.get(other) }
  }

  var supposed = copy self
  supposed.terms.rulings[topic] = ruling
  supposed
}

spec fn MergerMeeting.drives_out(self, person: Person, topic: Topic, ruling: Ruling) -> Bool {
  person.would_leave(@kept_under(topic, ruling))
    and not person.would_leave(@kept_under(topic, :both))
}

spec fn MergerMeeting.helps_drive_out(self, person: Person, topic: Topic, ruling: Ruling) -> Bool {
  spared = @kept_under(topic, :both)
  person.would_leave(spared) and would_miss(person, spared, @kept_under(topic, ruling))
}

spec fn MergerMeeting.kept_under(self, topic: Topic, ruling: Ruling) -> [Tradition] {
  clashes.surviving(@first, @second, @supposing(topic, ruling).terms.rulings)
}

spec fn would_miss(person: Person, ways: [Tradition], instead: [Tradition]) -> Bool {
  any attachment in person.attachments {
    ways.has(person.tradition(attachment)) and not instead.has(person.tradition(attachment))
  }
}
