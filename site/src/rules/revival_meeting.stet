// What a club could revive, and what would come of a revival that's still being argued over.
import ./clubs { Club }
import ./lineage
import ./names { Name }
import ./people { Person }
import ./revival { Objection, Plan }
import ./rolls { roll }
import ./traditions { Tradition }

// A lapsed tradition, and how many people in other clubs cherish it.
pub data Prospect { key tradition: Tradition, admirers: Int }

// The most cherished come first.
pub fn prospects(club: Club, others: [Club]) -> List<Prospect> {
  claim every tradition: Tradition {
    result.any(it => it.tradition == tradition) == club.has_lapsed(tradition)
  }

  claim every it in result {
    it.admirers == roll(others).count(person => person.cherishes(it.tradition))
  }

  claim every i in 1..result.size { result[i - 1].admirers >= result[i].admirers }

  elsewhere = others.flat_map(it => it.members)
  lineage.lapsed_traditions(club)
    .map(tradition => Prospect {
      tradition,
      admirers: elsewhere.count(it => it.cherishes(tradition)),
    })
    .sorted_by(it => -it.admirers)
}

// Until it's settled what to give up, the forecasts are for giving up nothing.
pub data RevivalMeeting { club: Club, others: List<Club>, plan: Plan }

pub fn RevivalMeeting.kept(self) -> List<Tradition> { @plan.kept_by(@club) }

pub fn RevivalMeeting.choices(self) -> List<Tradition> { revival.choices(@club, @plan.revived) }

pub fn RevivalMeeting.objection(self) -> Objection? {
  // The page goes by this, so it never bars a revival that the rules allow.
  claim (result is none) == revival.can_revive(@club, @plan)

  revival.objection(@club, @plan)
}

pub fn RevivalMeeting.leavers(self) -> List<Person> { @club.leavers(@kept()) }

// The other clubs in which someone cherishes the tradition.
pub fn RevivalMeeting.interested(self) -> List<Club> {
  claim every other: Club {
    result.has(other)
      == (@others.has(other) and any member in other.members { member.cherishes(@plan.revived) })
  }

  @others.filter(other => other.members.any(it => it.cherishes(@plan.revived)))
}

// Those who keep this club from coming home.
pub fn RevivalMeeting.holdouts(self, other: Club) -> List<Person> {
  spec left = @plan.kept_by(@club)
  claim result == other.members.filter(it => it.would_leave(left))

  other.leavers(@kept())
}

pub fn RevivalMeeting.homecomers(self) -> List<Club> {
  // So the meeting accounts for each interested club: it either comes home or has a holdout.
  claim every other: Club {
    result.has(other) == (@interested().has(other) and @holdouts(other).is_empty())
  }

  kept = @kept()
  @others.filter(it => revival.comes_home(it, @plan.revived, kept))
}

// An answer's "Drives out": the club's own members who would go if this were given up.
pub fn RevivalMeeting.drives_out_count(self, given_up: Tradition) -> Int {
  spec left = Plan { revived: @plan.revived, given_up }.kept_by(@club)
  claim result == @club.members.count(it => it.would_leave(left))

  @club.leavers(Plan { ..@plan, given_up }.kept_by(@club)).size
}

// Those who cherish a tradition, in the club itself or in one that might come home.
pub fn RevivalMeeting.supporters(self, tradition: Tradition) -> List<Person> {
  claim every person: Person {
    result.has(person)
      == (person.cherishes(tradition)
        and (@club.members.has(person) or @interested().any(it => it.members.has(person))))
  }

  present = @club.members + @interested().flat_map(it => it.members)
  present.filter(it => it.cherishes(tradition))
}

// What the meeting forecasts is just what happens when the motion is carried.
pub proof fn forecast_comes_true(meeting: RevivalMeeting, used: [Name]) {
  claim if revival.revive(meeting.club, meeting.plan, meeting.others, used) returns minute {
    meeting.kept() == minute.society.traditions
      and meeting.homecomers() == minute.homecomers
      and meeting.leavers() == roll(minute.splinters)
  }
}
