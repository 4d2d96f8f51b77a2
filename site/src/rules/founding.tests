test "a town has eight different clubs of five to eight, and no namesakes" (seed: u32) {
  town = found(seed)
  expect Set.of(town.clubs.flat_map(it => it.founders)).size == 8
  expect town.clubs[..3].map(it => it.label()) == ["Lawn Bowlers", "Bee Keepers", "Bell Ringers"]
  expect town.clubs.all(it => 5 <= it.members.size <= 8)
  for person in town.census() {
    expect person.attachments.map(it => it.hearts) == [3, 2, 1]
    expect Set.of(person.attachments.map(it => it.matter)).size == 3
    expect 2 <= person.tolerance <= 5
  }

  expect Set.of(town.census().map(it => it.name)).size == town.census().size
}

// Only one town in 65,536 is this large, so the test above would hardly ever meet one.
test "there are surnames enough for a town whose clubs are all full" {
  expect Set.of(surnames.words().list().map(it => "{it}")).size >= clubs_per_town * 8
}
