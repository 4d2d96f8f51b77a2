import ../rules/clashes { Ruling }
import ../rules/merger
import ../rules/playing
import ../rules/samples

fn lawn_keepers(night: Ruling, title: Ruling) -> Club {
  merger.merge(samples.bowlers(), samples.beekeepers(), samples.terms(night, title), []).society
}

test "names and mottoes combine" {
  expect formal_name(samples.bowlers(), "Ely") == "The Ely Bowling Club"
  expect motto(samples.bowlers()) == "Bias Above All"

  society = lawn_keepers(:both, :first)
  expect formal_name(society, "Ely") == "The Ely Joint Bowling and Beekeeping Society"
  expect motto(society) == "Through Bias to Industry"
}

test "nights and offices combine" {
  expect nights(lawn_keepers(:both, :first)) == "Mondays and Tuesdays by turns"

  society = lawn_keepers(:second, :both)
  expect nights(society) == "Tuesdays"
  expect committee.of(society).map(it => office_title(society, it.office)) == [
    "Skip-Hivemaster",
    "Keeper of the Woods and Veils",
    "Warden of the Starch and Smoker",
    "Steward of the Urn and Mead",
  ]
}

test "each tradition can be named by itself" {
  expect samples.ringers().traditions.map(it => keepsake(it)) == [
    "meeting on Wednesdays", "the title of Captain", "meeting up the church tower",
    "hoisting newcomers", "dining to a full peal",
  ]
}

// The words in which a club tells of this topic.
fn reading(club: Club, topic: Topic) -> Text {
  match topic {
    :night => nights(club)
    :title => office_title(club, :chair)
    :part(occasion, _) => club.custom(occasion).description()
  }
}

test "a merged club reads just as its meeting's choices did" (seed: u32, revives: Bool) {
  for minute in playing.mergers_of(playing.finished_game(seed, revives: revives)) {
    for clash in clashes.between(minute.first, minute.second) {
      ruling = minute.terms.rulings.get(clash.topic) else panic("it was settled")
      chosen = together(clash.topic, clash.outcome(ruling))
      expect reading(minute.society, clash.topic).contains(chosen)
    }
  }
}

test "a revival doesn't turn round what it leaves" (seed: u32) {
  for minute in playing.finished_game(seed, revives: true).minutes {
    :revival(it) = minute else continue
    for tradition in it.club.traditions {
      left =
        on_topic(it.club.traditions, tradition.topic()).filter(way => it.plan.given_up != some(way))
      expect on_topic(it.society.traditions, tradition.topic())[..left.size] == left
    }
  }
}
