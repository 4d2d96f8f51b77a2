import ./lineage
import ./playing
import ./samples { motion }
import ./traditions { on_topic }

const agreed = samples.terms(night: :both, title: :first)

fn small_town() -> Town {
  Town("Testing", [samples.beekeepers(), samples.ringers(), samples.bowlers()])
}

test "a carried motion replaces two clubs, and takes a year" {
  var town = small_town()
  town.carry(motion(2, 0, agreed))
  expect town.clubs.map(it => it.label()) == ["Bell Ringers", "Lawn Keepers"]
  expect town.year() == 1928 and town.largest().members.size == 5
}

test "a motion has to name two clubs that still exist" {
  var town = small_town()
  expect town.carry(motion(1, 1, agreed)) fails OutOfOrder.same_club
  town.carry(motion(2, 0, agreed))
  expect town.carry(motion(2, 0, agreed)) fails OutOfOrder.no_such_club
}

test "there's no eleventh year" {
  var town = playing.finished_game(1)
  expect town.minutes.size == 10 and town.is_settled()
  expect town.carry(
    motion(town.clubs[0].id, town.clubs[1].id, agreed)
  ) fails OutOfOrder.no_years_left
}

test "all through a game, each person is in one club, and each club has its own id and name" (
  seed: u32,
  revives: Bool,
) {
  for town in playing.random_game(seed, revives: revives) {
    ids = town.clubs.flat_map(club => club.members.map(it => it.id))
    expect ids.sorted() == List.filled_by(town.census().size, id => id)

    all = town.all_clubs()
    expect all.map(it => it.id) == List.filled_by(all.size, id => id)
    expect Set.of(town.clubs.map(it => it.label())).size == town.clubs.size

    // Only a club that's revived passes on its name.
    revivals = town.minutes.count(it => it is :revival(_))
    expect Set.of(all.map(it => it.label())).size == all.size - revivals
  }
}

test "all through a game, no club has a tradition twice, or lacks a night or a title" (
  seed: u32,
  revives: Bool,
) {
  for club in playing.finished_game(seed, revives: revives).all_clubs() {
    expect Set.of(club.traditions).size == club.traditions.size
    expect 1 <= on_topic(club.traditions, :night).size <= 3
    expect 1 <= on_topic(club.traditions, :title).size <= 3
  }
}

test "the minutes give back the clubs of every past year" (seed: u32, revives: Bool) {
  expect playing.finished_game(seed, revives: revives).clubs_by_year()
    == playing.random_game(seed, revives: revives).map(it => it.clubs)
}

fn revival_of(club: Int, revived: Tradition) -> Motion {
  :revival(RevivalMotion { club, plan: Plan { revived } })
}

test "a revival takes a year, and ends the clubs that come home" {
  var town = playing.town_at("11-1.2.ffbf-8.3.fbffs")
  town.carry(revival_of(10, samples.night(:ringers)))
  expect town.clubs[5..].map(it => (it.label(), it.members.size))
    == [("True Panto Players", 1), ("Bee Players", 17)]
  expect town.year() == 1930 and town.clubs.size == 7
  expect town.carry(revival_of(10, samples.night(:players))) fails OutOfOrder.no_such_club
}

test "nothing can be revived once the game is over" {
  for (ended, reason) in [
    (playing.finished_game(1), OutOfOrder.no_years_left),
    (playing.town_at(playing.perfect_game), OutOfOrder.already_united),
  ] {
    club = ended.largest()
    revived = lineage.lapsed_traditions(club)
        .first_where(it => revival.choices(club, it).is_empty())
      else panic("it has room for something")
    expect revival.objection(club, Plan { revived }) is none

    var town = copy ended
    town.carry(revival_of(club.id, revived)) catch OutOfOrder(refusal) {
      expect refusal == reason
      continue
    }

    panic("it was carried")
  }
}
