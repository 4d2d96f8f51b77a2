// What a merger's meeting forecasts is what happens.
part of merger_meeting

// The forecast names just the people who are missing from the new society. The next lemma doesn't
// cover this, since it says nothing of the society.
pub proof fn forecast_comes_true(meeting: MergerMeeting, used: [names.Name], person: Person) {
  require meeting.objection() is none and meeting.attendance().has(person)
  claim meeting.leavers().has(person)
    != merger.merge(meeting.first, meeting.second, meeting.terms, used).society.members.has(person)
}

// The list is the splinters' rolls, so its count is right too, and it has no stranger on it.
pub proof fn forecast_is_the_splinters(meeting: MergerMeeting, used: [names.Name]) {
  claim if merger.merge(meeting.first, meeting.second, meeting.terms, used) returns minute {
    meeting.leavers() == minute.leavers()
  }
}

// Whoever would walk out is counted under at least one of the answers that have been chosen.
pub proof fn every_leaver_is_counted(meeting: MergerMeeting, person: Person) {
  require meeting.leavers().has(person)

  // This only says that working out the counts doesn't run out of memory.
  require every topic: Topic {
    every ruling: Ruling {
      meeting.supposing(topic, ruling) returns _
        and clashes.surviving(
          meeting.first,
          meeting.second,
          meeting.supposing(topic, ruling).terms.rulings,
        ) returns _
    }
  }

  claim any topic: Topic { meeting.answers_for(person, topic) }

  // They could bear their own club, so they've lost something that it had.
  (first, second) = (meeting.first, meeting.second)
  kept = clashes.surviving(first, second, meeting.terms.rulings)
  own = if first.members.has(person) { first.traditions } else { second.traditions }
  prove person.would_leave(kept) and not person.would_leave(own)
  prove any it in person.attachments {
    own.has(person.tradition(it)) and not kept.has(person.tradition(it))
  }

  if person.attachments.first_where(
    it => own.has(person.tradition(it)) and not kept.has(person.tradition(it))
  ) is some(attachment) {
    a_loss_is_answered_for(meeting, person, person.tradition(attachment))
  }
}

proof fn a_loss_is_answered_for(meeting: MergerMeeting, person: Person, lost: Tradition) {
  spec kept = clashes.surviving(meeting.first, meeting.second, meeting.terms.rulings)

  require person.would_leave(kept) and person.cherishes(lost) and not kept.has(lost)
  require meeting.first.traditions.has(lost) or meeting.second.traditions.has(lost)

  claim meeting.answers_for(person, lost.topic())

  if meeting.terms.rulings.get(lost.topic()) is some(ruling) {
    ruled = meeting.kept_under(lost.topic(), ruling)
    prove every it: Tradition { ruled.has(it) == kept.has(it) }
    people.more_kept_is_less_lost(person, ruled, kept)
    prove person.would_leave(ruled)
  }
}

// The answer that has been chosen on this topic counts this person. The compromise shows no count.
spec fn MergerMeeting.answers_for(self, person: Person, topic: Topic) -> Bool {
  ruling = @terms.rulings.get(topic) else return false
  clashes.is_clash(@first, @second, topic)
    and ruling != :both
    and (@drives_out(person, topic, ruling) or @helps_drive_out(person, topic, ruling))
}
