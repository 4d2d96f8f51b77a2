import ../rules/playing
import ../rules/samples { bees_and_bells, terms }

test "an entry has the union, the new customs, the losses and the sighs" {
  written = entry(bees_and_bells(terms(:both, :first, :second), used: []))
  expect written.opening
    == "The Bee Keepers and the Bell Ringers became the Bee Ringers, after four hours"
      + " and two urns of tea. They were to meet on Tuesdays and Wednesdays by turns, under Member 1 as Hivemaster."
  expect written.customs
    == "Members found themselves meeting in veils up the church tower; toasting the queen bee to a full peal."
  expect written.losses
    == "It was resolved to give up fumigating newcomers and the title of Captain."
  expect written.dissent == ["Nobody walked out, though 2 members asked for a sigh to be minuted."]
}

test "each splinter gives its reason" {
  expect entry(bees_and_bells(terms(:second, :first, :first), used: [])).dissent == [
    "Member 0 walked out to form the Real Bee Keepers."
      + " “Take away meeting on Tuesdays and what are we? A crowd,” said Member 0.",
    "Member 4 walked out to form the Continuing Bell Ringers."
      + " “My family went through a great deal for hoisting newcomers,” said Member 4.",
  ]
}

test "every walkout in a game is written up by name" (seed: u32) {
  for minute in playing.mergers_of(playing.finished_game(seed)) {
    dissent = entry(minute).dissent.join(" ")
    for person in minute.first.members + minute.second.members {
      expect dissent.contains(person.name) == minute.leavers().has(person)
    }
  }
}

// Miss Kettle had long done without starlight, which the other club still had. She went over the
// title.
test "nobody walks out over something that only the other club gave up" {
  dissent = playing.mergers_of(playing.finished_game(8)).flat_map(it => entry(it).dissent)
  expect dissent.filter(it => it.contains("Free Pigeon Ringers")) == [
    "Miss Kettle and Dr Voysey walked out to form the Free Pigeon Ringers."
      + " “My family went through a great deal for the title of Luminary,” said Miss Kettle.",
  ]
}

test "whoever walks out complains of the dearest thing that they've only just lost" (seed: u32) {
  for minute in playing.mergers_of(playing.finished_game(seed)) {
    for i, splinter in minute.splinters {
      person = splinter.members[0]
      just_lost = person.attachments.filter(it => {
        splinter.traditions.has(person.tradition(it))
          and not minute.society.traditions.has(person.tradition(it))
      })

      dearest = just_lost.max_by(it => it.hearts) else panic("they had no reason to go")
      expect entry(minute).dissent[i].contains(wording.keepsake(person.tradition(dearest)))
    }
  }
}
