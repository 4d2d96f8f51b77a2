import ./samples

fn holders(club: Club) -> List<Int> { of(club).map(officer => officer.holder.id) }

test "each office goes to whoever cares most, among those with the fewest" {
  expect holders(samples.beekeepers()) == [1, 2, 0, 0]
  expect holders(samples.ringers()) == [3, 4, 4, 3]
}

test "a club of one is its own committee" {
  expect holders(samples.club(0, [samples.person(9, :anglers, [], 0)])) == [9, 9, 9, 9]
}
