import ./clashes { Ruling }
import ./samples { bees_and_bells, deed, holders, terms }
import ./traditions { on_topic }

fn rolls(merger: Merger) -> List<Text> {
  merger.successors().map(club => {
    ids = club.members.map(it => "{it.id}").join(" ")
    "{club.id} {club.label()}: {ids}"
  })
}

test "careful terms keep everyone" {
  merger = bees_and_bells(terms(:both, :first, :second))
  expect rolls(merger) == ["2 Bee Ringers: 0 1 2 3 4"]
  expect merger.dropped().map(it => it.words()) == ["fumigating", "Captain"]
  expect merger.society.custom(:club_night).description() == "meeting in veils up the church tower"
}

test "losses that add up beyond a tolerance make a splinter, which keeps the old ways" {
  merger = bees_and_bells(terms(:both, :second, :second))
  expect rolls(merger) == ["2 Bee Ringers: 0 2 3 4", "3 Real Bee Keepers: 1"]
  expect merger.splinters[0].traditions == samples.beekeepers().traditions
}

test "both clubs can splinter at once" {
  expect rolls(bees_and_bells(terms(:second, :first, :first)))
    == ["2 Bee Ringers: 1 2 3", "3 Real Bee Keepers: 0", "4 Continuing Bell Ringers: 4"]
}

test "people who leave one club for different reasons still leave together" {
  expect rolls(bees_and_bells(terms(:second, :second, :second)))
    == ["2 Bee Ringers: 2 3 4", "3 Real Bee Keepers: 0 1"]
}

test "either club's name can go in front" {
  agreed = Terms { ..terms(:both, :first, :second), named_after: :second }
  expect bees_and_bells(agreed).society.label() == "Bell Keepers"
}

test "terms are refused if they're unfinished, too soft, or leave nobody to merge with" {
  expect bees_and_bells(Terms {}) fails :unsettled(3)
  expect bees_and_bells(terms(:both, :both, :first)) fails :too_many_compromises
  expect bees_and_bells(terms(:first, :first, :first)) fails :deserted(:second)
}

test "either side's desertion is reported as its own" {
  (bees, bells) = (samples.beekeepers(), samples.ringers())
  expect merge(bells, bees, terms(:second, :second, :second), []) fails :deserted(:first)
}

test "a ruling on something that isn't in dispute doesn't use up the compromise" {
  var agreed = terms(:both, :first, :second)
  agreed.rulings[:part(:dinner, :place)] = :both
  expect rolls(bees_and_bells(agreed)) == ["2 Bee Ringers: 0 1 2 3 4"]
}

test "a third night can be kept, but not a fourth" {
  two = bees_and_bells(terms(:both, :first, :second)).society
  three = merge(two, samples.bowlers(), terms(:both, :first, :first), []).society
  expect on_topic(three.traditions, :night).size == 3

  anglers = samples.club(3, [samples.person(7, :anglers, [], 0)])
  rulings = Map.of(clashes.between(three, anglers), it => (it.topic, Ruling.first))
  var agreed = Terms { rulings }
  expect merge(three, anglers, agreed, []) succeeds
  agreed.rulings[:night] = :both
  expect merge(three, anglers, agreed, []) fails :too_many_compromises
}

test "a splinter that rejoins only disputes what has changed, and can get it back" {
  split = bees_and_bells(terms(:both, :second, :second))
  (society, splinter) = (split.society, split.splinters[0])
  expect clashes.between(society, splinter).map(it => it.topic) == [:title, deed]

  reunion = merge(society, splinter, terms(:second, :first, :both), [])
  expect reunion.splinters.is_empty() and reunion.society.members.size == 5
  expect reunion.society.founders == [:beekeepers, :ringers]
  expect on_topic(reunion.society.traditions, :night).map(it => it.words())
    == ["Tuesdays", "Wednesdays"]
}

test "whoever is picked takes the chair, which counts as an office already held" {
  agreed = terms(:both, :first, :second)
  expect holders(bees_and_bells(agreed).society) == [1, 2, 4, 0]
  for (chair, expected) in [(3, [3, 2, 4, 0]), (2, [2, 0, 4, 1]), (1, [1, 2, 4, 0])] {
    expect holders(bees_and_bells(Terms { ..agreed, chair }).society) == expected
  }
}

test "the chair can't go to a stranger, or to someone who would walk out" {
  agreed = terms(:both, :second, :second)
  expect bees_and_bells(Terms { ..agreed, chair: each(5, -1) }) fails :no_such_chair
  expect bees_and_bells(Terms { ..agreed, chair: 1 }) fails :chair_would_leave(Person { id: 1, .. })
}

test "a pick ends at the next merger, for the society and for any splinter" {
  picked = bees_and_bells(Terms { ..terms(:both, :first, :second), chair: 3 }).society
  again = merge(picked, samples.bowlers(), terms(:second, :first, :first), [])
  expect again.splinters.map(club => club.members.map(it => it.id)) == [[0, 3]]
  expect again.successors().all(it => it.picked_chair is none)
  expect merge(picked, samples.bowlers(), terms(:both, :first, :first), []).society.picked_chair
    is none
}
