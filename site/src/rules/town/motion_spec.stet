// When a town allows a motion, and what follows from one. This is what carrying.stet is proved to
// do, and none of it is ever run.
part of town

pub spec fn Town.allows(self, motion: Motion) -> Bool {
  match motion {
    :merger(it) => @allows_merger(it)
    :revival(it) => @allows_revival(it)
  }
}

// There's a year left, and the motion names two of today's clubs, on terms that they can accept.
pub spec fn Town.allows_merger(self, motion: MergerMotion) -> Bool {
  @minutes.size < 10 and motion.first != motion.second and any first in @clubs {
    any second in @clubs {
      first.id == motion.first
        and second.id == motion.second
        and merger.can_merge(first, second, motion.terms)
    }
  }
}

// The game isn't over, and the motion names one of today's clubs, with a plan that it can accept.
pub spec fn Town.allows_revival(self, motion: RevivalMotion) -> Bool {
  @minutes.size < 10 and @clubs.size >= 2 and any club in @clubs {
    club.id == motion.club and revival.can_revive(club, motion.plan)
  }
}

// There's one more minute, which is what the motion asked for. Its clubs take the place of those
// that ended, and nothing else changes.
pub spec fn Town.follows(self, before: Town, motion: Motion) -> Bool {
  minute = @minutes.last() else return false
  @name == before.name
    and @founding == before.founding
    and identical(@minutes, before.minutes + [minute])
    and match (motion, minute) {
      (:merger(asked), :merger(done)) => @follows_merger(before, asked, done)
      (:revival(asked), :revival(done)) => @follows_revival(before, asked, done)
      else => false
    }
}

pub spec fn Town.follows_merger(self, before: Town, motion: MergerMotion, minute: Merger) -> Bool {
  before.clubs.has(minute.first)
    and minute.first.id == motion.first
    and before.clubs.has(minute.second)
    and minute.second.id == motion.second
    and before.used_names() returns _
    and merger.merge(minute.first, minute.second, motion.terms, before.used_names()) returns merged
    and identical(minute, merged)
    and @clubs
      == before.clubs.filter(it => it.id != motion.first and it.id != motion.second)
        + [minute.society]
        + minute.splinters
}

pub spec fn Town.follows_revival(
  self,
  before: Town,
  motion: RevivalMotion,
  minute: Revival,
) -> Bool {
  others = before.clubs.filter(it => it.id != motion.club)
  before.clubs.has(minute.club)
    and minute.club.id == motion.club
    and minute.plan == motion.plan
    and before.used_names() returns _
    and revival.revive(minute.club, motion.plan, others, before.used_names()) returns revived
    and minute == revived
    and @clubs
      == others.filter(it => not minute.homecomers.has(it)) + [minute.society] + minute.splinters
}

// The town after all of these motions, or none if any of them is refused.
pub spec fn Town.after_all(self, motions: [Motion]) -> Town? {
  claim if result is some(later) { later.minutes.size == @minutes.size + motions.size }

  last = motions.last() else return self
  (try @after_all(motions[..motions.size - 1])).after(last)
}
