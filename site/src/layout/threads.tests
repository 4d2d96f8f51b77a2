import ../rules/playing

test "just a club's own members run through its knot, and every thread runs the whole way" (
  seed: u32,
  revives: Bool,
) {
  town = playing.finished_game(seed, revives: revives)
  woven = weave(town)
  expect woven.threads.all(thread => thread.points.size == town.minutes.size + 1)
  expect woven.knots.map(knot => knot.club).sorted_by(it => it.id) == town.all_clubs()
  for knot in woven.knots {
    through = woven.threads.filter(thread => thread.points.any(point => {
      point.y == knot.centre.y and (point.x - knot.centre.x).abs() < knot.width / 2.0
    }))

    expect through.map(it => it.person) == knot.club.members.sorted_by(it => it.id)
  }
}
