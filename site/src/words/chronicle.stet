// What the Secretary's accounts of mergers and of revivals have in common.
import ../rules/clubs { Club }
import ../rules/committee
import ./english { listing }
import ./wording

pub data Entry {
  opening: Text,
  customs: Text?,
  losses: Text?,
  homecoming: Text? = none,
  dissent: List<Text>,
}

pub fn arrangements(society: Club) -> Text {
  chair = committee.of(society)[0].holder
  "They were to meet on {wording.nights(society)},"
    + " under {chair.name} as {wording.office_title(society, :chair)}."
}

pub fn walkout(splinter: Club, society: Club) -> Text {
  names = listing(splinter.members.map(it => it.name))
  "{names} walked out to form the {splinter.label()}. {parting_words(splinter, society)}"
}

// Its first member complains of the dearest thing that this very motion took from them.
fn parting_words(splinter: Club, society: Club) -> Text {
  person = splinter.members[0]
  missed = person.grievances(society.traditions)
  grievance = missed.first_where(it => splinter.traditions.has(it))
    else panic("they were content until something was dropped")
  thing = wording.keepsake(grievance)
  words = match splinter.id % 6 {
    0 => "I did not pay my subscription to be robbed of {thing}"
    1 => "Take away {thing} and what are we? A crowd"
    2 => "My family went through a great deal for {thing}"
    3 => "I am a reasonable person, except about {thing}"
    4 => "It is not a question of {thing}, it is the principle of {thing}"
    else => "I can live without friends, but not without {thing}"
  }

  "“{words},” said {person.name}."
}
