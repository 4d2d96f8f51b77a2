// Plays whole games for other tests.
import random
import ./clashes { Ruling, Rulings }
import ./founding
import ./merger { Terms }
import ./town { Motion, Town }

// The town at the start, and after each year of a game that's played at random.
pub fn random_game(seed: u32) -> List<Town> {
  var rng = random.new(seed), current = founding.found(seed)
  var years: List<Town> = [current]
  for _ in 0..100 {
    if current.is_settled() { break }
    pair = rng.sample(current.clubs, 2)
    agenda = clashes.between(pair[0], pair[1])
    var rulings = Map.of(agenda, it => (it.topic, Ruling.all[rng.below(2)]))
    if rng.choice(agenda) is some(clash) { rulings[clash.topic] = :both }
    motion = Motion { first: pair[0].id, second: pair[1].id, terms: Terms { rulings } }
    current.carry(motion) catch _ { continue }
    years.push(current)
  }

  years
}

pub fn finished_game(seed: u32) -> Town { random_game(seed).last() else panic("it has a start") }
