import ./playing
import ./samples { holders }

test "each office goes to whoever cares most, among those with the fewest" {
  expect holders(samples.beekeepers()) == [1, 2, 0, 0]
  expect holders(samples.ringers()) == [3, 4, 4, 3]
}

test "a club of one is its own committee" {
  expect holders(samples.club(0, [samples.person(9, :anglers, [], 0)])) == [9, 9, 9, 9]
}

test "all through a game, a pick lasts while its club only revives, and its holder stays" (
  seed: u32,
) {
  town = playing.finished_game(seed, revives: true, picks: true)

  // The person who should be each club's picked chair, by their ids.
  var picks = Map<Int, Int>()
  for minute in town.minutes {
    pick = match minute {
      :merger(it) => it.terms.chair
      :revival(it) =>
        it.society.members.first_where(member => picks.get(it.club.id) == some(member.id))?.id
    }

    if pick is some(id) { picks[minute.society().id] = id }
  }

  for club in town.all_clubs() {
    expect club.picked_chair?.id == picks.get(club.id)
    if picks.get(club.id) is some(id) { expect holders(club)[0] == id }
    expect Set.of(holders(club)).size == min(4, club.members.size)
  }
}
