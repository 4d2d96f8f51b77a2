import ./traditions { traditions_of }

fn fused(occasion: Occasion, founders: [Founder]) -> Custom {
  custom_for(occasion, founders.flat_map(founder => traditions_of(founder)))
}

test "parts fuse in the order deed, dress, place and flourish" {
  expect fused(:club_night, [:beekeepers, :bowlers]).description() == "bowling in veils"
  expect fused(:club_night, [:masters, :ringers, :beekeepers, :bowlers]).description()
    == "bowling in veils up the church tower in total silence"
}

test "a custom with no deed gets a plain one" {
  expect fused(:club_night, [:beekeepers]).description() == "meeting in veils"
  expect fused(:initiation, [:anglers]).description() == "swearing in newcomers in waders"
  expect fused(:dinner, [:anglers]).description() == "dining aboard a punt"
}

test "parts that share a role are joined" {
  expect fused(:club_night, [:beekeepers, :players]).description()
    == "meeting in veils over false beards"
  expect fused(:initiation, [:ringers, :swimmers]).description() == "hoisting and ducking newcomers"
  expect fused(:dinner, [:bowlers, :anglers]).description()
    == "dining in the pavilion or aboard a punt"
}

test "each credit is beside its own words, even after a compromise" {
  phrases = fused(:club_night, [:players, :bowlers, :beekeepers]).phrases()
  expect phrases == [
    Phrase { words: "bowling", source: :bowlers },
    Phrase { words: "in false beards", source: :players },
    Phrase { words: "over" },
    Phrase { words: "veils", source: :beekeepers },
  ]
}

test "a description credits each part once, to its own founder" (
  occasion: Occasion,
  founders: Set<Founder>,
) {
  custom = fused(occasion, Founder.all.filter(it => founders.has(it)))
  credited = custom.phrases().filter(phrase => phrase.source is not none)
  expect credited.size == founders.size
  for founder in founders {
    words = traditions.part_of(occasion, founder).words
    expect credited.any(
      it => it.source == some(founder) and (words == it.words or words == "in {it.words}")
    )
  }
}
