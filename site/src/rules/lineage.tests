import ./playing
import ./samples

test "a splinter's ancestry leaves out the club that it wouldn't join" {
  town = samples.two_years()
  expect town.clubs.map(it => it.label()) == ["Lawn Ringers", "Real Bell Ringers"]
  expect ancestry(town, town.clubs[0]).map(it => it.0) == [1927, 1928]
  expect ancestry(town, town.clubs[1]).map(it => it.0) == [1928]
  expect ancestry(town, town.founding[0]).is_empty()
}

test "a club's lapsed traditions are those of its own founders" {
  town = samples.two_years()
  expect lapsed_traditions(town.clubs[0]).map(it => it.words()) == ["Skip", "Wednesdays", "Captain"]
  expect lapsed_traditions(town.clubs[1]).is_empty()
}

test "a career follows someone from club to club" {
  town = samples.two_years()
  chairs = career(town, town.census()[1]).filter(it => it.office == :chair)
  expect chairs.map(it => it.club.label()) == ["Bee Keepers", "Lawn Keepers", "Lawn Ringers"]
}

test "a veteran is listed once, however many offices they've held" {
  expect veterans(samples.two_years()).map(it => it.id) == [0, 1, 2, 3, 4, 5, 6]
}

test "a club's ancestry has its revivals, and the past of those who came home" {
  // In 1928 the Real Bell Ringers merge with the Lawn Bowlers, and in 1929 they all stay away.
  stayed_away = playing.town_at("11-1.2.ffbf-9.0.fff-8.r.cn")
  expect ancestry(stayed_away, stayed_away.largest()).map(it => it.0) == [1927, 1929]

  // The Continuing Bee Ringers walk out in 1928, revive hoisting in 1929, and come home in 1930.
  came_home = playing.town_at("11-1.2.ffbf-8.3.fbffs-11.r.ci-10.r.cn")
  expect ancestry(came_home, came_home.largest()).map(it => it.0) == [1927, 1928, 1929, 1930]
}

test "every year in which one of its members moved is in a club's ancestry" (seed: u32) {
  town = playing.finished_game(seed, revives: true)
  for club in town.clubs {
    years = ancestry(town, club).map(it => it.0)
    for i, minute in town.minutes {
      if minute.parties().any(party => party.members.any(it => club.members.has(it))) {
        expect years.has(first_year + i)
      }
    }
  }
}
