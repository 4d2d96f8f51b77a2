// Plays whole games for other tests.
import random
import ./clashes { Ruling, Rulings }
import ./founding
import ./merger { Side, Terms }
import ./record { Record }
import ./town { Motion, Town }

// The town at the start, and after each year of a game that's played at random.
pub fn random_game(seed: u32) -> List<Town> {
  var rng = random.new(seed), current = founding.found(seed)
  var years: List<Town> = [current]
  for _ in 0..100 {
    if current.is_settled() { break }
    pair = rng.sample(current.clubs, 2)
    agenda = clashes.between(pair[0], pair[1])
    var rulings = Map.of(agenda, it => (it.topic, Ruling.all[rng.below(2)]))
    if rng.choice(agenda) is some(clash) { rulings[clash.topic] = :both }
    terms = Terms { rulings, named_after: Side.all[rng.below(2)] }
    motion = Motion { first: pair[0].id, second: pair[1].id, terms }
    current.carry(motion) catch _ { continue }
    years.push(current)
  }

  years
}

pub fn finished_game(seed: u32) -> Town { random_game(seed).last() else panic("it has a start") }

pub fn record_of(seed: u32) -> Record {
  var record = Record { seed }
  for minute in finished_game(seed).minutes {
    record.add(Motion { first: minute.first.id, second: minute.second.id, terms: minute.terms })
  }

  record
}

// The shorthand of a game that keeps all of Much Dwindling together.
pub const perfect_game =
  "11-1.3.ffbf-6.7.fssb-5.0.fffssb-4.9.fsfb-11.10.fbsf-12.2.fbfs-13.8.ffbsffs-15.14.fssb"
