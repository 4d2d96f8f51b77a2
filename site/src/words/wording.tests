import ../rules/clashes { Ruling }
import ../rules/merger { Terms }
import ../rules/samples

fn lawn_keepers(night: Ruling, title: Ruling) -> Club {
  rulings: List<(Topic, Ruling)> = [(:night, night), (:title, title)]
  terms = Terms { rulings: Map.of(rulings, it => it) }
  merger.merge(samples.bowlers(), samples.beekeepers(), terms, []).society
}

test "names and mottoes combine" {
  expect formal_name(samples.bowlers(), "Ely") == "The Ely Bowling Club"
  expect motto(samples.bowlers()) == "Bias Above All"

  society = lawn_keepers(:both, :first)
  expect formal_name(society, "Ely") == "The Ely Joint Bowling and Beekeeping Society"
  expect motto(society) == "Through Bias to Industry"
}

test "nights and offices combine" {
  expect nights(lawn_keepers(:both, :first)) == "Mondays and Tuesdays by turns"

  society = lawn_keepers(:second, :both)
  expect nights(society) == "Tuesdays"
  expect committee.of(society).map(it => office_title(society, it.office)) == [
    "Skip-Hivemaster",
    "Keeper of the Woods and Veils",
    "Warden of the Starch and Smoker",
    "Steward of the Urn and Mead",
  ]
}

test "each tradition can be named by itself" {
  expect samples.ringers().traditions.map(it => keepsake(it)) == [
    "meeting on Wednesdays", "the title of Captain", "meeting up the church tower",
    "hoisting newcomers", "dining to a full peal",
  ]
}
