import ./samples

test "a splinter's ancestry leaves out the club that it wouldn't join" {
  town = samples.two_years()
  expect town.clubs.map(it => it.label()) == ["Lawn Ringers", "Real Bell Ringers"]
  expect ancestry(town, town.clubs[0]).map(it => it.0) == [1927, 1928]
  expect ancestry(town, town.clubs[1]).map(it => it.0) == [1928]
  expect ancestry(town, town.founding[0]).is_empty()
}

test "a club's lapsed traditions are those of its own founders" {
  town = samples.two_years()
  expect lapsed_traditions(town.clubs[0]).map(it => it.words()) == ["Skip", "Wednesdays", "Captain"]
  expect lapsed_traditions(town.clubs[1]).is_empty()
}

test "a career follows someone from club to club" {
  town = samples.two_years()
  chairs = career(town, town.census()[1]).filter(it => it.office == :chair)
  expect chairs.map(it => it.club.label()) == ["Bee Keepers", "Lawn Keepers", "Lawn Ringers"]
}

test "a veteran is listed once, however many offices they've held" {
  expect veterans(samples.two_years()).map(it => it.id) == [0, 1, 2, 3, 4, 5, 6]
}
