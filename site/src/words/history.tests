import ../rules/playing
import ../rules/samples

test "the verdict counts the largest club" {
  judged = verdict(samples.two_years())
  expect judged.title == "A Working Majority"
  expect judged.remark.starts_with("The Lawn Ringers hold 6 of the town's 7 members.")
}

test "each verdict begins and ends where it should" {
  expect [0, 39, 40, 69, 70, 89, 90, 99, 100].map(percent => "{judgement(percent).0}") == [
    "A Town of Strong Opinions", "A Town of Strong Opinions", "An Uneasy Truce", "An Uneasy Truce",
    "A Working Majority", "A Working Majority", "A Triumph, With Apologies for Absence",
    "A Triumph, With Apologies for Absence", "A Perfect Union",
  ]
}

test "a union, a splinter and a club that never merged each tell it their own way" {
  town = samples.two_years()
  expect foreword(town, town.clubs[0])
    .starts_with("Few who saw the Lawn Bowlers, the Bee Keepers and the Bell Ringers in 1927")
  expect foreword(town, town.clubs[1])
    .contains("In 1928 everybody else broke away from us, and called themselves the Lawn Ringers.")
  expect foreword(town, town.founding[0]).contains("the Bee Keepers did not answer the letter")
}

test "a dedication has the reader's offices and sacrifices" {
  town = samples.two_years()
  expect honours(town, town.census()[1]) == [
    "Hivemaster, to the Bee Keepers",
    "Hivemaster, to the Lawn Keepers",
    "Hivemaster, to the Lawn Ringers",
  ]
  expect citation(town.clubs[0], town.census()[5]).starts_with("who gave up the title of Skip for")
  expect citation(town.clubs[0], town.census()[1]).contains("never conceded")
}

test "any club's history can be written, and just the veterans have honours" (
  seed: u32,
  revives: Bool,
  picks: Bool,
) {
  town = playing.finished_game(seed, revives: revives, picks: picks)
  for club in town.clubs {
    expect foreword(town, club).contains("Today we have {club.members.size} member")
    expect quiet_years(club).map(it => it.0).is_sorted()
  }

  expect town.census().filter(it => not honours(town, it).is_empty()) == lineage.veterans(town)
}

test "a club of one isn't spoken of as several" {
  town = samples.two_years()
  expect foreword(town, town.clubs[0]).contains("we have 6 members, all of whom were present")
  expect foreword(town, town.clubs[1]).contains("we have 1 member, who was present")
  expect quiet_years(town.clubs[0])[1].1.contains("members were seen")
  expect quiet_years(town.clubs[1])[1].1.contains("our member was seen")
}

test "a history speaks of several members just where there are several" (seed: u32, revives: Bool) {
  town = playing.finished_game(seed, revives: revives)
  for club in town.clubs {
    prose = foreword(town, club) + quiet_years(club).map(it => it.1).join(" ")
    for plural in ["members", "all of whom"] {
      expect prose.contains(plural) == (club.members.size > 1)
    }
  }
}

// The Bee Blowers revive Wednesdays in 1930, and Miss Gosling leaves for the Continuing Bee
// Blowers.
const tuesdays_given_up = "11-1.2.ffbf-8.0.fbf-10.7.fbs-11.r.cnbn"

fn foreword_of(link: Str, label: Str) -> Text {
  town = playing.town_at(link)
  foreword(
    town,
    town.clubs.first_where(it => it.label() == label) else panic("there's no such club"),
  )
}

test "a union that has revived something is still a union" {
  expect foreword_of("11-1.2.ffbf-8.r.ci", "Bee Ringers").starts_with(
    "Few who saw the Bee Keepers and the Bell Ringers in 1927 would have said that they had"
      + " anything in common. They had not. In 1928 we revived hoisting newcomers, and now regard it"
      + " as immemorial. Today we have 13 members"
  )
}

test "a splinter from a revival doesn't say that the others took a new name" {
  expect foreword_of(tuesdays_given_up, "Continuing Bee Blowers").contains(
    "Brass Blowers. In 1930 the Bee Blowers went back to meeting on Wednesdays, and we declined to"
      + " go with them. Today"
  )
}

test "a splinter that has revived something still dates from its split" {
  expect foreword_of("11-1.2.ffbf-8.3.fbffs-11.r.ci", "Continuing Bee Ringers").contains(
    "In 1928 everybody else broke away from us, and called themselves the Bee Players."
      + " In 1929 we revived hoisting newcomers"
  )
}

test "a foreword begins the same way after a revival as it did before" (seed: u32) {
  years = playing.random_game(seed, revives: true)
  for i, minute in years[years.size - 1].minutes {
    :revival(it) = minute else continue
    expect origins(years[i + 1], it.society) == origins(years[i], it.club)
  }
}

fn honours_of(link: Str, name: Str) -> List<Text> {
  town = playing.town_at(link)
  honours(
    town,
    town.census().first_where(it => it.name == name) else panic("there's no such person"),
  )
}

test "an office that's held through a revival is one honour, under its later title" {
  expect honours_of("11-1.2.ffbf-8.3.fbfff-10.r.ft", "Mrs Oddie") == [
    "Hivemaster, to the Bee Keepers",
    "Hivemaster-Captain, to the Bee Ringers",
    "Hivemaster-Captain-Impresario, to the Bee Players",
  ]
}

test "an office that's lost or won at a revival is an honour too" {
  expect honours_of("11-1.2.ffbf-8.r.ci", "Miss Bellwether")
    == ["Warden of the Smoker, to the Bee Keepers", "Warden of the Smoker, to the Bee Ringers"]
  expect honours_of("11-1.2.ffbf-8.r.ci", "Mr Catchpole").last()
    == "Warden of the Smoker and Rope, to the Bee Ringers"
}
