import ./playing
import ./samples { deed, terms }

fn meeting_on(so_far: Terms) -> MergerMeeting {
  MergerMeeting { first: samples.beekeepers(), second: samples.ringers(), terms: so_far }
}

test "how many a ruling drives out depends on what else has been dropped" {
  expect meeting_on(terms()).drives_out_count(deed, :second) == 0
  expect meeting_on(terms(title: :second)).drives_out_count(deed, :second) == 1

  // Its own ruling doesn't count, and nor does someone who's leaving anyway.
  expect meeting_on(terms(night: :first)).drives_out_count(:night, :first) == 1
  expect meeting_on(terms(night: :first)).drives_out_count(:title, :first) == 0
}

test "a ruling helps to drive out only those who cherish what it drops" {
  // Member 3 goes over Wednesdays, and would also miss the Captain.
  meeting = meeting_on(terms(night: :first))
  expect Ruling.all.map(it => meeting.helps_drive_out_count(:title, it)) == [1, 0, 0]
  expect Ruling.all.map(it => meeting.helps_drive_out_count(deed, it)) == [0, 0, 0]
  expect Ruling.all.map(it => meeting.helps_drive_out_count(:night, it)) == [0, 0, 0]
}

test "a side's supporters are those who cherish its tradition" {
  meeting = meeting_on(terms())
  expect meeting.supporters(meeting.agenda()[2], :first).map(it => it.id) == [1]
  expect meeting.supporters(meeting.agenda()[2], :second).map(it => it.id) == [4]
}

test "the compromise is only spent for the other topics" {
  meeting = meeting_on(terms(night: :both))
  expect meeting.is_compromise_spent(:title) and not meeting.is_compromise_spent(:night)
}

test "a disputed part stays out of the custom until it's settled" {
  expect meeting_on(terms()).agreed_custom(:initiation).description() == "swearing in newcomers"
  expect meeting_on(terms(initiation: :second)).agreed_custom(:initiation).description()
    == "hoisting newcomers"
}

test "the chosen answers count at least as many people as walk out" (seed: u32, revives: Bool) {
  for minute in playing.mergers_of(playing.finished_game(seed, revives: revives)) {
    meeting = MergerMeeting { first: minute.first, second: minute.second, terms: minute.terms }
    var counted = 0
    for topic, ruling in minute.terms.rulings {
      counted += meeting.drives_out_count(topic, ruling)
        + meeting.helps_drive_out_count(topic, ruling)
    }

    expect counted >= minute.leavers().size
  }
}
