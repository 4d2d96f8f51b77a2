import ./samples { exiles, night, person, wednesdays_for }

const captain = Tradition { founder: :ringers, matter: :title }

fn ids(club: Club) -> List<Int> { club.members.map(it => it.id) }

test "a revived tradition goes last, and the club keeps its name and founders" {
  club = samples.three_nights()
  society = revive(club, Plan { revived: captain }, [], [club.name]).society
  expect society.traditions == club.traditions + [captain]
  expect society.name == club.name and society.founders == club.founders and society.id == 1
  expect society.members == club.members
}

test "only a tradition of the club's own founders, and one that it lacks, can be revived" {
  club = samples.three_nights()
  squire = Tradition { founder: :dancers, matter: :title }
  hivemaster = Tradition { founder: :beekeepers, matter: :title }
  expect revive(club, Plan { revived: each(squire, hivemaster) }, [], []) fails :not_lapsed
}

test "a club with three of the kind gives up one of those, and any other gives up nothing" {
  club = samples.three_nights()
  hivemaster = Tradition { founder: :beekeepers, matter: :title }
  expect revive(club, wednesdays_for(none), [], []) fails :no_room
  for plan in [
    wednesdays_for(hivemaster),
    wednesdays_for(night(:ringers)),
    wednesdays_for(night(:dancers)),
    Plan { revived: captain, given_up: hivemaster },
  ] {
    expect revive(club, plan, [], []) fails :cant_be_given_up
  }

  society = revive(club, wednesdays_for(night(:bowlers)), [], []).society
  expect on_topic(society.traditions, :night).map(it => it.words())
    == ["Tuesdays", "wet Saturdays", "Wednesdays"]
}

test "those who can't bear what's given up form a splinter, which keeps the old ways" {
  club = samples.three_nights()
  revival = revive(club, wednesdays_for(night(:beekeepers)), [exiles([7])], [])
  expect ids(revival.society) == [1, 2, 3, 7] and revival.splinters.map(ids) == [[0]]
  expect revival.splinters[0].traditions == club.traditions
  expect revival.splinters[0].label() == "Real Bee Ringers"
}

test "a club comes home whole, if someone cherishes the tradition and everyone can bear it" {
  indifferent = person(8, :ringers, [], 0)
  diehard = person(9, :ringers, [(:title, 3)], 2)
  (keen, club) = (exiles([7]).members[0], samples.three_nights())
  others = [
    samples.club(4, [indifferent]),
    samples.club(5, [keen, diehard]),
    samples.club(6, [keen, indifferent]),
    exiles([10]),
  ]

  revival = revive(club, wednesdays_for(night(:anglers)), others, [])
  expect revival.homecomers.map(it => it.id) == [6, 10]
  expect ids(revival.society) == [0, 1, 2, 3, 7, 8, 10]
  expect not revival.society.traditions.has(captain)
}

test "a revival that all the club's own members would desert is refused, whoever would come home" {
  club = samples.three_nights()
  splinter = revive(club, wednesdays_for(night(:beekeepers)), [], []).splinters[0]
  expect revive(splinter, wednesdays_for(night(:beekeepers)), [exiles([7])], []) fails :deserted
}
