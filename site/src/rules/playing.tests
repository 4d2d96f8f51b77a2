// Plays whole games for other tests.
import json
import random { Rng }
import ./business { Business }
import ./clashes { Ruling, Rulings }
import ./envelope
import ./founding
import ./lineage
import ./merger { Merger, Side, Terms }
import ./record { Record }
import ./revival { Plan }
import ./save
import ./shorthand
import ./town { MergerMotion, Motion, RevivalMotion, Town }

// The town at the start, and after each year of a game that's played at random.
pub fn random_game(seed: u32, revives: Bool = false, picks: Bool = false) -> List<Town> {
  var rng = random.new(seed), current = founding.found(seed)
  var years: List<Town> = [current]
  for _ in 0..100 {
    if current.is_settled() { break }
    motion = if revives and rng.below(3) > 0 {
      random_revival(edit rng, current) else continue
    } else {
      random_merger(edit rng, current, picks)
    }

    current.carry(motion) catch _ { continue }
    years.push(current)
  }

  years
}

fn random_merger(edit rng: Rng, current: Town, picks: Bool) -> Motion {
  pair = rng.sample(current.clubs, 2)
  agenda = clashes.between(pair[0], pair[1])
  var rulings = Map.of(agenda, it => (it.topic, Ruling.all[rng.below(2)]))

  if rng.choice(agenda) is some(clash) { rulings[clash.topic] = :both }
  var terms = Terms { rulings, named_after: Side.all[rng.below(2)] }
  if picks and rng.below(4) > 0 {
    terms.chair = rng.choice(pair[0].members + pair[1].members)?.id
  }

  :merger(MergerMotion { first: pair[0].id, second: pair[1].id, terms })
}

// Something has to be given up only rarely, so a chance of that is never missed.
fn random_revival(edit rng: Rng, current: Town) -> Motion? {
  club = current.clubs[rng.below(current.clubs.size)]
  lapsed = lineage.lapsed_traditions(club)
  crowded = lapsed.filter(it => not revival.choices(club, it).is_empty())
  revived = try rng.choice(if crowded.is_empty() { lapsed } else { crowded })
  plan = Plan { revived, given_up: rng.choice(revival.choices(club, revived)) }
  :revival(RevivalMotion { club: club.id, plan })
}

pub fn finished_game(seed: u32, revives: Bool = false, picks: Bool = false) -> Town {
  random_game(seed, revives: revives, picks: picks).last() else panic("it has a start")
}

pub fn mergers_of(played: Town) -> List<Merger> {
  played.minutes.filter_map(minute => if minute is :merger(it) { some(it) } else { none })
}

pub fn record_of(seed: u32, revives: Bool = false, picks: Bool = false) -> Record {
  Record {
    seed,
    motions: finished_game(seed, revives: revives, picks: picks).minutes.map(motion_of),
  }
}

pub fn motion_of(minute: Business) -> Motion {
  match minute {
    :merger(it) =>
      :merger(MergerMotion { first: it.first.id, second: it.second.id, terms: it.terms })
    :revival(it) => :revival(RevivalMotion { club: it.club.id, plan: it.plan })
  }
}

pub fn town_at(link: Str) -> Town { shorthand.read_game(link) else panic("it's a legal game") }

pub fn record_at(link: Str) -> Record {
  game = envelope.open(link) else panic("it's whole")
  seed = game.cut('-').0.to_int() else panic("it begins with the town's number")
  Record { seed: u32(seed), motions: town_at(link).minutes.map(motion_of) }
}

// What the browser would keep of this game.
pub fn saved(record: Record) -> Text { json.encode(save.of(record)) }

// The shorthand of a game that keeps all of Much Dwindling together.
pub const perfect_game =
  "11-1.3.ffbf-6.7.fssb-5.0.fffssb-4.9.fsfb-11.10.fbsf-12.2.fbfs-13.8.ffbsffs-15.14.fssb"

// Other games in Much Dwindling, each named after the largest club that it leaves. The Bee Ringers
// have lost Wednesdays and hoisting, the Bee Blowers have three nights, and the Marrow Bowlers lack
// only two of the town.
pub const bee_ringers = "11-1.2.ffbf"
pub const bee_blowers = "11-1.2.ffbf-8.0.fbf-10.7.fbs"

pub const marrow_bowlers =
  "11-6.1.fbs-2.3.ffsb-5.8.fbfs-9.10.fssfb-7.11.fssbf-4.12.fsssfb-14.0.fffbsf"
