// A club's offices are combined from its traditions, and go to whoever cares most for those. The
// player may pick the chair instead.
import ./clubs { Club }
import ./people { Person }
import ./traditions { Matter, Occasion, Tradition, on_topic }

pub type Office = chair | custodian(Occasion)

pub data Officer { key office: Office, holder: Person }

const offices: List<Office> = [
  :chair, :custodian(:club_night), :custodian(:initiation), :custodian(:dinner),
]

// Nobody gets a second office while another member has none.
pub fn of(club: Club) -> List<Officer> {
  claim every officer in result { club.members.has(officer.holder) }
  claim result.size == 4
  claim result.map(it => it.office) == offices

  claim if club.picked_chair is some(person) { result[0].holder == person }

  // Each other office goes to whoever cares most for it, of those who so far have the fewest.
  claim every i, officer in result {
    (i == 0 and club.picked_chair is not none)
      or every member in club.members { not has_better_claim(club, result[..i], officer, member) }
  }

  claim every officer in result {
    offices_of(result, officer.holder) == 1 or club.members.all(it => offices_of(result, it) > 0)
  }

  var officers = List<Officer>()
  for at, office in offices {
    invariant officers.map(it => it.office) == offices[..at]

    if office == :chair and club.picked_chair is some(person) {
      officers.push(Officer { office, holder: person })
      continue
    }

    duties = charges(club, office)
    holder = club.members.min_by(member => {
      offices_held = officers.count(it => it.holder.id == member.id)
      (offices_held, -duties.sum(it => member.hearts_for(it)), member.id)
    }) else panic("a club has members")

    officers.push(Officer { office, holder })
  }

  officers
}

spec fn offices_of(officers: [Officer], person: Person) -> Int {
  officers.count(it => it.holder.id == person.id)
}

spec fn has_better_claim(club: Club, earlier: [Officer], officer: Officer, rival: Person) -> Bool {
  (theirs, holders) = (offices_of(earlier, rival), offices_of(earlier, officer.holder))
  theirs < holders
    or (theirs == holders
      and care(club, officer.office, rival) > care(club, officer.office, officer.holder))
}

spec fn care(club: Club, office: Office, person: Person) -> Int {
  charges(club, office).sum(it => person.hearts_for(it))
}

// The traditions that an office is in charge of.
pub fn charges(club: Club, office: Office) -> List<Tradition> {
  claim every tradition: Tradition {
    result.has(tradition)
      == (club.traditions.has(tradition)
        and tradition.matter == match office {
          :chair => Matter.title
          :custodian(occasion) => Matter.custom(occasion)
        })
  }

  match office {
    :chair => on_topic(club.traditions, :title)
    :custodian(occasion) => club.custom(occasion).parts
  }
}
