import ./playing
import ./samples { exiles, night, person, wednesdays_for }

test "a club's prospects are counted in the other clubs, and the most cherished come first" {
  anglers = samples.club(4, [person(4, :anglers, [(:title, 1)], 0)])
  found = prospects(samples.three_nights(), [anglers, exiles([7]), exiles([8, 9])])
  expect found.map(it => (it.tradition.words(), it.admirers))[..3]
    == [("Wednesdays", 3), ("Bailiff", 1), ("Skip", 0)]
  expect prospects(samples.ringers(), [exiles([7])]).is_empty()
}

test "each choice drives out the same people, whatever has been chosen" {
  plan = wednesdays_for(each(none, some(night(:beekeepers))))
  meeting = RevivalMeeting { club: samples.three_nights(), others: [], plan }
  expect meeting.choices()
      .map(it => (it.words(), meeting.drives_out_count(it), meeting.supporters(it).size))
    == [("Tuesdays", 1, 1), ("Mondays", 0, 1), ("wet Saturdays", 0, 0)]
}

test "what's given up can keep a club from coming home" {
  mixed =
    samples.amalgam([person(7, :ringers, [(:night, 3)], 3), person(8, :bowlers, [(:night, 3)], 2)])
  unmoved = samples.club(9, [person(9, :bowlers, [(:night, 3)], 3)])
  given_up = each(night(:bowlers), night(:anglers))
  plan = wednesdays_for(given_up)
  meeting = RevivalMeeting { club: samples.three_nights(), others: [mixed, unmoved], plan }

  expect meeting.interested() == [mixed]
  expect meeting.supporters(night(:bowlers)).map(it => it.id) == [1, 8]
  if given_up == night(:bowlers) {
    expect meeting.holdouts(mixed).map(it => it.id) == [8] and meeting.homecomers().is_empty()
  } else {
    expect meeting.holdouts(mixed).is_empty() and meeting.homecomers() == [mixed]
  }
}

test "all through a game, just those who were forecast to move have moved" (seed: u32) {
  years = playing.random_game(seed, revives: true)
  for i, minute in years[years.size - 1].minutes {
    :revival(done) = minute else continue
    (before, after) = (years[i], years[i + 1])
    meeting = RevivalMeeting {
      club: done.club,
      others: before.clubs_besides(done.club.id),
      plan: done.plan,
    }

    moved = before.census().filter(it => before.club_of(it).name != after.club_of(it).name)
    forecast = meeting.leavers() + meeting.homecomers().flat_map(it => it.members)
    expect moved == forecast.sorted_by(it => it.id)
  }
}
