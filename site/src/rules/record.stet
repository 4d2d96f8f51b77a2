// All that has to be kept of a game: the town's number, and the motions that were carried.
import json { Json }
import ./founding
import ./town { Motion, Town }

pub data Record { seed: u32, motions: List<Motion> = [] }
Record is Json

// A record can be edited by hand, so it's only believed as far as its first impossible motion.
pub fn Record.replay(self) -> Town {
  var replayed = founding.found(@seed)
  for motion in @motions {
    replayed.carry(motion) catch _ { break }
  }

  replayed
}

// A motion that's refused changes nothing.
pub fn Record.add(edit self, motion: Motion) {
  var current = @replay()
  current.carry(motion)
  @motions.truncate(current.minutes.size - 1)
  @motions.push(motion)
}

pub fn Record.rescind(edit self) { @motions.truncate(max(0, @replay().minutes.size - 1)) }
