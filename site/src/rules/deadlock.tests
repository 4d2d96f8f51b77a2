import ./playing

// Every way to settle the agenda that has at most one compromise.
fn all_terms(first: Club, second: Club) -> List<Terms> {
  var found: List<Terms> = [Terms {}]
  for clash in clashes.between(first, second) {
    found = found.flat_map(terms => Ruling.all.filter_map(ruling => {
      var longer = copy terms
      longer.rulings[clash.topic] = ruling
      if longer.rulings.count((_, it) => it == :both) > 1 { none } else { some(longer) }
    }))
  }

  found
}

// It takes two small clubs to reach a deadlock, and those are left at the end of a careless game.
pub fn small_pairs() -> List<(Club, Club)> {
  var pairs = List<(Club, Club)>()
  for seed in u32(0)..200 {
    small = playing.finished_game(seed, revives: seed % 4 == 3)
      .all_clubs()
      .filter(it => it.members.size <= 2)
    for first in small {
      for second in small {
        if not first.members.any(it => second.members.has(it)) { pairs.push((first, second)) }
      }
    }
  }

  pairs
}

test "the search finds no terms exactly when trying them all finds none" {
  set_time_limit(120s)
  var deadlocks = 0, others = 0
  for (first, second) in small_pairs() {
    is_hopeless =
      all_terms(first, second).all(it => merger.objection(first, second, it) is not none)
    expect is_deadlocked(first, second) == is_hopeless
    if is_hopeless { deadlocks += 1 } else { others += 1 }
  }

  expect deadlocks >= 10 and others >= 10
}
