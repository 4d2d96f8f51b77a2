// Games that have been saved, and links that have been sent, rely on these answers never changing.
// So a failure here is a fault in the change and not the test. A test's comment says which release
// its answers came from, and one that names none has the first release's.
import crc
import json
import ./rules/committee
import ./rules/founders { Founder }
import ./rules/founding
import ./rules/lineage
import ./rules/playing
import ./rules/save { Save }
import ./rules/shorthand
import ./rules/town { Town }
import ./rules/traditions { Occasion }
import ./words/history

fn standings(played: Town) -> List<Text> {
  played.clubs.map(club => "{club.id} {club.label()}: {club.members.size}")
}

test "a number always makes the same town" {
  var rolls = ""
  for seed in u32(0)..200 {
    founded = founding.found(seed * 5000)
    rolls.add("{founded.name}\n")
    for club in founded.clubs {
      for person in club.members {
        cares = person.attachments.map(it => "{person.tradition(it).words()} {it.hearts}")
        rolls.add("{club.id} {person.id} {person.name} {person.tolerance} {cares.join(",")}\n")
      }
    }
  }

  expect crc.crc32(0, rolls) == 1509233762
}

// A link has a letter for each clash, and parts clash when they have the same role.
test "each founder's parts keep their roles" {
  roles = Founder.all.map(founder => {
    names = Occasion.all.map(occasion => traditions.part_of(occasion, founder).role.name)
    "{founder.name}: {names.join(" ")}"
  })

  expect roles == [
    "bowlers: deed dress place", "beekeepers: dress deed deed", "ringers: place deed flourish",
    "anglers: deed dress place", "dancers: deed flourish dress", "players: dress place flourish",
    "swimmers: dress deed place", "growers: place flourish deed", "gazers: place dress flourish",
    "bandsmen: flourish place dress", "masters: flourish flourish dress",
    "fanciers: flourish place deed",
  ]
}

test "an old link with many splinters ends as it did" {
  played = playing.town_at(
    "999999-2.1.ssbf-6.4.fsbf-0.7.ssbfss-11.5.ffsb-10.8.fbf-12.3.sfb-13.14.fbsfff-17.18.fbff"
      + "-15.16.fbfss-9.20.fssbsss"
  )

  expect standings(played)
    == ["19 United Pond Ringers: 23", "21 Morris Swimmers: 22", "22 Free Morris Blowers: 9"]
}

test "an old link to the last town of all ends as it did" {
  played = playing.town_at(
    "4294967295-2.3.fsbs-0.9.fbf-1.5.sfsb-6.10.ffsffb-14.12.fbs-13.4.ffbs-15.16.fsssfb"
      + "-8.17.fssbss-7.11.sfb-19.21.fssfffb"
  )

  expect standings(played) == [
    "18 Old Lawn Fanciers: 2",
    "20 Free Bell Growers: 7",
    "22 Bell Anglers: 32",
    "23 Primitive Bell Dancers: 5",
    "24 Real Pigeon Anglers: 3",
  ]
}

test "an old save loads as it did" {
  rulings = `[["night","first"],["title","both"],[{"part":["initiation","deed"]},"first"]]`
  motion = `{"first":1,"second":2,"terms":{"rulings":` + rulings + `,"named_after":"second"}}`
  text = `{"seed":11,"motions":[` + motion + `]}`
  record = json.decode<Save>(text).record()
  expect standings(record.replay())[6..] == ["8 Bell Keepers: 12", "9 Real Bell Ringers: 1"]
  expect json.encode(save.of(record)) == text
}

// These two are what the first release with revivals gave.
test "a revival's link and its save mean what they did" {
  played = playing.town_at("n18-11-1.2.ffbf-8.r.cn")
  expect standings(played)[6..] == ["10 Bee Ringers: 13"]

  revival = `{"revival":{"club":8,"plan":{"revived":{"founder":"ringers","matter":"night"}}}}`
  loaded = json.decode<Save>(`{"seed":11,"motions":[` + revival + `]}`).record()
  expect loaded.motions == [playing.motion_of(played.minutes[1])]
}

// These two are what the first release with picks gave.
test "a picked chair's link and its save mean what they did" {
  played = playing.town_at("n14-11-1.2.ffbf.16")
  expect played.largest().picked_chair?.name == "Mrs Rumbold"

  rulings = `[["night","first"],["title","both"],[{"part":["initiation","deed"]},"first"]]`
  terms = `{"rulings":` + rulings + `,"named_after":"first","chair":16}`
  text = `{"seed":11,"motions":[{"first":1,"second":2,"terms":` + terms + `}]}`
  expect json.decode<Save>(text).record().replay() == played
}

// The letters are those of the first release with revivals.
test "each founder and each matter keeps its letter" {
  expect Founder.all.map(it => "{Char(shorthand.founder_letter(it))}").join("") == "abcdefghijkl"
  expect traditions.matters.map(it => "{Char(shorthand.matter_letter(it))}").join("") == "ntcid"
}

// The checksum is what the last release with the old order of traditions gave. It leaves that order
// out, and has all else that a club is.
test "games have the clubs, members, traditions and officers that they had" {
  set_time_limit(120s)
  var told = ""
  for seed in u32(0)..40 {
    record = playing.record_of(seed, revives: seed % 2 == 1, picks: seed % 3 == 1)
    link = shorthand.write(record)
    told.add("{playing.saved(record)}\n{link}\n")
    for club in playing.town_at(link).all_clubs() {
      members = club.members.map(it => "{it.id}").join(" ")
      kept = club.traditions.map(it => it.words()).sorted().join(",")
      officers = committee.of(club).map(it => "{it.holder.id}").join(" ")
      told.add("{club.id} {club.label()}: {members}; {kept}; {officers}\n")
    }
  }

  expect crc.crc32(0, told) == 58106523
}

// The checksum is what the last release without picks gave, with each title in the order that its
// meeting chose.
test "with nobody picked, games have the saves, links, committees and honours that they had" {
  set_time_limit(60s)
  var told = ""
  for seed in u32(0)..20 {
    record = playing.record_of(seed, revives: seed % 2 == 1)
    link = shorthand.write(record)
    town = playing.town_at(link)
    told.add("{playing.saved(record)}\n{link}\n")
    for club in town.all_clubs() {
      told.add("{club.label()}: {committee.of(club).map(it => it.holder.name).join(", ")}\n")
    }

    for person in lineage.veterans(town) {
      told.add("{history.honours(town, person).join("; ")}\n")
    }
  }

  expect crc.crc32(0, told) == 61002504
}
