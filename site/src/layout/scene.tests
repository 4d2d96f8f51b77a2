import ../rules/playing

fn is_inside(figure: Figure, bubble: Bubble) -> Bool {
  figure.centre.distance_to(bubble.centre) < bubble.radius()
}

test "everyone is drawn once, inside their own club's bubble" (seed: u32, revives: Bool) {
  town = playing.finished_game(seed, revives: revives)
  scene = at_large(town, bubbles.wide_field)
  expect scene.figures.map(it => it.person) == town.census()
  for bubble in scene.bubbles {
    inside = scene.figures.filter(it => is_inside(it, bubble)).map(it => it.person)
    expect inside == bubble.club.members.sorted_by(it => it.id)
  }
}

test "at a merger, just those who would leave stand outside" (seed: u32, is_wide: Bool) {
  years = playing.random_game(seed)
  for i, minute in playing.mergers_of(playing.finished_game(seed)) {
    before = at_large(years[i], if is_wide { bubbles.wide_field } else { bubbles.tall_field })
    scene = at_merger(before, MergerMeeting {
      first: minute.first,
      second: minute.second,
      terms: minute.terms,
    })

    shown = scene.figures.filter(it => it.scale > 0.0)
    outside = shown.filter(figure => not scene.bubbles.any(it => is_inside(figure, it)))
    expect shown.size == minute.first.members.size + minute.second.members.size
    expect outside.map(it => it.person) == minute.leavers().sorted_by(it => it.id)
    expect shown.all(it => it.centre.y.abs() < scene.field.height / 2.0)
  }
}

test "at a revival, those who would come home are beside the club, and its leavers stand outside" (
  seed: u32,
  is_wide: Bool,
) {
  years = playing.random_game(seed, revives: true)
  for i, minute in years[years.size - 1].minutes {
    :revival(done) = minute else continue
    before = at_large(years[i], if is_wide { bubbles.wide_field } else { bubbles.tall_field })
    others = years[i].clubs_besides(done.club.id)
    scene = at_revival(before, RevivalMeeting { club: done.club, others, plan: done.plan })

    shown = scene.figures.filter(it => it.scale > 0.0)
    inside = shown.filter(figure => scene.bubbles.any(it => is_inside(figure, it)))
    expect inside.map(it => it.person) == done.society.members.sorted_by(it => it.id)
    expect shown.size - inside.size == done.splinters.sum(it => it.members.size)
    expect scene.bubbles.all(it => it.centre.x.abs() + it.radius() <= scene.field.width / 2.0)
  }
}
