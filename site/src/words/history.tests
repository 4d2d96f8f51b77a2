import ../rules/playing
import ../rules/samples

test "the verdict counts the largest club" {
  judged = verdict(samples.two_years())
  expect judged.title == "A Working Majority"
  expect judged.remark.starts_with("The Lawn Ringers hold 6 of the town's 7 members.")
}

test "each verdict begins and ends where it should" {
  expect [0, 39, 40, 69, 70, 89, 90, 99, 100].map(percent => "{judgement(percent).0}") == [
    "A Town of Strong Opinions", "A Town of Strong Opinions", "An Uneasy Truce", "An Uneasy Truce",
    "A Working Majority", "A Working Majority", "A Triumph, With Apologies for Absence",
    "A Triumph, With Apologies for Absence", "A Perfect Union",
  ]
}

test "a union, a splinter and a club that never merged each tell it their own way" {
  town = samples.two_years()
  expect foreword(town, town.clubs[0])
    .starts_with("Few who saw the Lawn Bowlers, the Bee Keepers and the Bell Ringers in 1927")
  expect foreword(town, town.clubs[1])
    .contains("In 1928 everybody else broke away from us, and called themselves the Lawn Ringers.")
  expect foreword(town, town.founding[0]).contains("the Bee Keepers did not answer the letter")
}

test "a dedication has the reader's offices and sacrifices" {
  town = samples.two_years()
  expect honours(town, town.census()[1]) == [
    "Hivemaster, to the Bee Keepers",
    "Hivemaster, to the Lawn Keepers",
    "Hivemaster, to the Lawn Ringers",
  ]
  expect citation(town.clubs[0], town.census()[5]).starts_with("who gave up the title of Skip for")
  expect citation(town.clubs[0], town.census()[1]).contains("never conceded")
}

test "any club's history can be written, and just the veterans have honours" (seed: u32) {
  town = playing.finished_game(seed)
  for club in town.clubs {
    expect foreword(town, club).contains("Today we have {club.members.size} member")
    expect quiet_years(club).map(it => it.0).is_sorted()
  }

  expect town.census().filter(it => not honours(town, it).is_empty()) == lineage.veterans(town)
}

test "a club of one isn't spoken of as several" {
  town = samples.two_years()
  expect foreword(town, town.clubs[0]).contains("we have 6 members, all of whom were present")
  expect foreword(town, town.clubs[1]).contains("we have 1 member, who was present")
  expect quiet_years(town.clubs[0])[1].1.contains("members were seen")
  expect quiet_years(town.clubs[1])[1].1.contains("our member was seen")
}

test "a history speaks of several members just where there are several" (seed: u32) {
  town = playing.finished_game(seed)
  for club in town.clubs {
    prose = foreword(town, club) + quiet_years(club).map(it => it.1).join(" ")
    for plural in ["members", "all of whom"] {
      expect prose.contains(plural) == (club.members.size > 1)
    }
  }
}
