// Carrying a motion, which is the only way that a town changes.
part of town

pub type OutOfOrder = no_years_left | no_such_club | same_club | already_united

// The town a year on, or none if the motion is refused.
pub fn Town.after(self, motion: Motion) -> Town? {
  claim (result is not none) == @allows(motion)
  claim if result is some(next) { next.follows(self, motion) }

  var next = copy self
  next.carry(motion) catch _ { return none }
  next
}

pub fn Town.carry(edit self, motion: Motion) {
  claim succeeds == (old self).allows(motion)
  claim if fails { identical(self, old self) }
  claim if succeeds { @follows(old self, motion) }

  match motion {
    :merger(it) => @carry_merger(it)
    :revival(it) => @carry_revival(it)
  }
}

fn Town.carry_merger(edit self, motion: MergerMotion) {
  claim succeeds == (old self).allows_merger(motion)
  claim if fails { identical(self, old self) }
  claim if succeeds { @follows(old self, :merger(motion)) }

  // The clubs that weren't party to the motion go on just as they were.
  claim every club in old @clubs {
    club.id == motion.first or club.id == motion.second or @clubs.has(club)
  }

  if @minutes.size >= max_years { fail OutOfOrder.no_years_left }
  first = @club(motion.first) else fail OutOfOrder.no_such_club
  second = @club(motion.second) else fail OutOfOrder.no_such_club
  if first.id == second.id { fail OutOfOrder.same_club }

  minute = merger.merge(first, second, motion.terms, @used_names())
  proof a_merger_ends_its_two_clubs(@clubs, minute)
  proof no_members_id_is_negative(self, first)
  proof no_members_id_is_negative(self, second)
  @enact(:merger(minute))
}

fn Town.carry_revival(edit self, motion: RevivalMotion) {
  claim succeeds == (old self).allows_revival(motion)
  claim if fails { identical(self, old self) }
  claim if succeeds { @follows(old self, :revival(motion)) }

  // No other club is ever broken up. It goes on just as it was, or all of it has come home.
  claim if succeeds {
    every other in old @clubs {
      other.id == motion.club
        or @clubs.has(other)
        or other.members.all(it => @minutes[@minutes.size - 1].society().members.has(it))
    }
  }

  if @minutes.size >= max_years { fail OutOfOrder.no_years_left }
  if @clubs.size == 1 { fail OutOfOrder.already_united }
  club = @club(motion.club) else fail OutOfOrder.no_such_club

  minute = revival.revive(club, motion.plan, @clubs_besides(motion.club), @used_names())
  proof a_revival_ends_its_club_and_homecomers(@clubs, minute)
  @enact(:revival(minute))
}

// Enters the year's minute, and puts its clubs in place of those that it ends.
fn Town.enact(edit self, take minute: Business) {
  spec begun = [(old minute).society()] + (old minute).splinters()
  proved require @minutes.size < 10 and is_in_order(minute)
  proved require every person: Person {
    places_in(@clubs.filter(it => minute.ends(it)), person) == places_in(begun, person)
  }

  proved require every i, club in begun { club.id == every_club(@founding, @minutes).size + i }
  proved require every club in begun {
    every founder in club.founders { was_founded(@founding, founder) }
  }

  claim @name == old @name and @founding == old @founding
  claim identical(@minutes, old @minutes + [old minute])
  claim @clubs == (old @clubs).filter(it => not (old minute).ends(it)) + begun

  proof the_others_keep_their_places(self, minute)
  minute.replace_clubs(edit @clubs)
  @minutes.push(minute)
}
