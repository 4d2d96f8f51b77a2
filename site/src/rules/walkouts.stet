// At a merger or a revival, those who can't bear what's kept bud off from their club as a splinter.
import ./clubs { Club }
import ./names { Name }
import ./people { Person }
import ./traditions { Tradition }

// Adds the club's splinter and its name to these lists, unless everyone stays.
pub fn bud(edit splinters: List<Club>, edit used: List<Name>, parent: Club, kept: [Tradition]) {
  splinter = parent.splinter(used.size, names.for_splinter(parent.name, used), kept) else return
  used.push(splinter.name)
  splinters.push(splinter)
}

pub spec fn someone_stays(club: Club, kept: [Tradition]) -> Bool {
  any member in club.members { not member.would_leave(kept) }
}

// The one party that walks out of a club, or no party if everyone stays.
pub spec fn walkout(club: Club, kept: [Tradition]) -> [[Person]] {
  party = club.members.filter(it => it.would_leave(kept))
  if party.is_empty() { [] } else { [party] }
}

pub spec fn carries_on(splinter: Club, parent: Club) -> Bool {
  splinter.founders == parent.founders
    and splinter.traditions == parent.traditions
    and splinter.picked_chair is none
    and splinter.members.all(it => parent.members.has(it))
}
