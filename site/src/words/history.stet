// The prose of a centenary history.
import ../rules/clubs { Club }
import ../rules/committee
import ../rules/lineage
import ../rules/people { Person }
import ../rules/town { Town, first_year }
import ../rules/traditions { Occasion }
import ./english { listing }
import ./wording

pub data Verdict { title: Text, remark: Text }

pub fn verdict(town: Town) -> Verdict {
  (gathered, everyone) = (town.largest().members.size, town.census().size)
  (title, remark) = judgement(100 * gathered / everyone)
  Verdict {
    title,
    remark: "The {town.largest().label()} hold {gathered} of the town's {everyone} members. {remark}",
  }
}

table judgement(percent: Int) -> (Literal, Literal) {
  100     => ("A Perfect Union", "Few have quite what they wanted, and nobody is missing.")
  90..=99 => ("A Triumph, With Apologies for Absence", "The rest are still sent the newsletter.")
  70..=89 => ("A Working Majority", "The others cross the road.")
  40..=69 => ("An Uneasy Truce", "The hall is double-booked to this day.")
  else    => ("A Town of Strong Opinions", "A subcommittee is looking into it.")
}

pub fn foreword(town: Town, club: Club) -> Text {
  who_were = if club.members.size == 1 { "who was" } else { "all of whom were" }
  "{origins(town, club)}{last_revival(town, club)} Today we have {club.members.size.with_noun("member", "members")},"
    + " {who_were} present in {first_year}, the Rules making no provision for old age."
    + " We meet on {wording.nights(club)}, and visitors are always welcome, though none has come twice."
}

fn origins(town: Town, club: Club) -> Text {
  founders = listing(club.founders.map(it => "the {it.label()}"))
  (year, birth) = lineage.birth(town, club)
    else return "While all about us were amalgamating, {founders} did not answer the letter."
  match birth {
    :merger(it) if it.society.name == club.name => "Few who saw {founders} in {first_year} would have said that they had anything in common. They had not."
    :merger(it) => "We are the rightful heirs of {founders}. In {year} everybody else broke away from us, and called themselves the {it.society.label()}."
    :revival(it) => "We are the rightful heirs of {founders}. In {year} the {it.society.label()} went back to {wording.keepsake(it.plan.revived)}, and we declined to go with them."
  }
}

// A sentence about the latest revival that the club made under its present name, if it made one.
fn last_revival(town: Town, club: Club) -> Text {
  (year, :revival(latest)) = lineage.ancestry(town, club).pop() else return ""
  if latest.society.id != club.id { return "" }
  " In {year} we revived {wording.keepsake(latest.plan.revived)}, and now regard it as immemorial."
}

// What happened between the last motion and the centenary, which isn't much.
pub fn quiet_years(club: Club) -> List<(Int, Text)> {
  officers = committee.of(club)
  (chair, warden) = (officers[0].holder, officers[2].holder)
  members_were = if club.members.size == 1 { "our member was" } else { "members were" }
  slack = club.id % 4
  [
    (
      1940 + slack,
      "The {prop(club, :club_night)} went to help the war effort, and came back by return of post.",
    ),
    (
      1953,
      "For the Coronation, {members_were} seen {club.custom(:club_night).description()}. The Palace has not replied.",
    ),
    (
      1966 + slack,
      "A motion to meet on some other night than {wording.nights(club)} was heard in silence.",
    ),
    (
      1981 + slack,
      "The Great Inquiry into the missing {prop(club, :initiation)} ended in {warden.name}'s airing cupboard.",
    ),
    (
      1997 + slack,
      "The insurers learned that we had been {club.custom(:initiation).description()}. We now have other insurers.",
    ),
    (
      2020,
      "The annual dinner was held by video. {chair.name} raised the {prop(club, :dinner)} and spoke for forty minutes, muted.",
    ),
  ]
}

fn prop(club: Club, occasion: Occasion) -> Text {
  parts = club.custom(occasion).parts
  part = parts.last() else panic("a clash always leaves a part standing")
  traditions.part_of(occasion, part.founder).prop
}

// A person's offices, with a line for each club, however often it has been revived.
pub fn honours(town: Town, person: Person) -> List<Text> {
  var titles = Map<Text, List<Text>>()
  for service in lineage.career(town, person) {
    title = wording.office_title(service.club, service.office)
    edit held = titles.get_or_insert(service.club.label(), [])
    if not held.has(title) { held.push(title) }
  }

  titles.map((club, held) => "{held.join(", also ")}, to the {club}")
}

pub fn citation(club: Club, person: Person) -> Text {
  missed = person.grievances(club.traditions).map(it => wording.keepsake(it))
  if missed.is_empty() {
    return "who in a hundred years has never conceded anything of importance"
  }

  "who gave up {listing(missed)} for the common good, and has hardly mentioned it since"
}
