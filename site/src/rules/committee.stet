// A club's offices are combined from its traditions, and go to whoever cares most for those.
import ./clubs { Club }
import ./people { Person }
import ./traditions { Occasion, Tradition }

pub type Office = chair | custodian(Occasion)

pub data Officer { key office: Office, holder: Person }

const offices: List<Office> = [
  :chair, :custodian(:club_night), :custodian(:initiation), :custodian(:dinner),
]

// Nobody gets a second office while another member has none.
pub fn of(club: Club) -> List<Officer> {
  claim every officer in result { club.members.has(officer.holder) }
  claim result.size == 4

  var officers = List<Officer>()
  for office in offices {
    duties = charges(club, office)
    holder = club.members.min_by(member => {
      offices_held = officers.count(it => it.holder.id == member.id)
      (offices_held, -duties.sum(it => member.hearts_for(it)), member.id)
    }) else panic("a club has members")

    officers.push(Officer { office, holder })
  }

  officers
}

// The traditions that an office is in charge of.
pub fn charges(club: Club, office: Office) -> List<Tradition> {
  match office {
    :chair => club.traditions_on(:title)
    :custodian(occasion) => club.custom(occasion).parts
  }
}
