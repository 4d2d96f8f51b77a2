import ./samples

test "a founding club has its own name and all five of its traditions" {
  club = samples.beekeepers()
  expect club.label() == "Bee Keepers"
  expect club.traditions.map(it => it.words())
    == ["Tuesdays", "Hivemaster", "in veils", "fumigating", "toasting the queen bee"]
  expect club.custom(:initiation).parts.map(it => it.founder) == [:beekeepers]
}

test "there's no club without members" {
  expect founding_club(0, :anglers, samples.bowlers().members) is none
}
