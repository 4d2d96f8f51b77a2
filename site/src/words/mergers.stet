// The Secretary's account of each merger.
import ../rules/clubs { Club }
import ../rules/customs { Custom }
import ../rules/merger { Merger }
import ../rules/traditions { Occasion }
import ./chronicle { Entry }
import ./english { listing }
import ./wording

pub fn entry(minute: Merger) -> Entry {
  Entry {
    opening: union(minute),
    customs: new_customs(minute),
    losses: losses(minute),
    dissent: dissent(minute),
  }
}

const circumstances: List<Text> = [
  "after four hours and two urns of tea",
  "on a show of hands, some of them gloved",
  "the caretaker wishing to lock up",
  "it having emerged that they shared an overdraft",
  "on the third count, the first two having included a dog",
  "in what the local paper called “scenes”",
  "while the chief objector was parking his bicycle",
  "after a vote on whether there had been a vote",
  "neither side being able to afford the hall",
  "by candlelight, nobody having a shilling for the meter",
  "under Any Other Business",
  "subject to the return of a trestle table",
  "amid applause, or possibly rain",
]

fn union(minute: Merger) -> Text {
  society = minute.society
  circumstance = circumstances[society.id % circumstances.size]
  "The {minute.first.label()} and the {minute.second.label()} became the {society.label()}, {circumstance}."
    + " {chronicle.arrangements(society)}"
}

// The customs that neither club had before.
fn new_customs(minute: Merger) -> Text? {
  var novelties = List<Text>()
  for occasion in Occasion.all {
    custom = minute.society.custom(occasion)
    if not is_kept_by(minute.first, custom) and not is_kept_by(minute.second, custom) {
      novelties.push(custom.description())
    }
  }

  if novelties.is_empty() { none } else { "Members found themselves {novelties.join("; ")}." }
}

fn is_kept_by(club: Club, custom: Custom) -> Bool {
  custom.parts.all(it => club.traditions.has(it))
}

fn losses(minute: Merger) -> Text? {
  dropped = minute.dropped().map(it => wording.keepsake(it))
  if dropped.is_empty() { none } else { "It was resolved to give up {listing(dropped)}." }
}

fn dissent(minute: Merger) -> List<Text> {
  if not minute.splinters.is_empty() {
    return minute.splinters.map(it => chronicle.walkout(it, minute.society))
  }

  dropped = minute.dropped()
  hurt = minute.society.members.count(person => dropped.any(it => person.cherishes(it)))
  if hurt == 0 {
    return ["There was no dissent, which some found suspicious."]
  }

  sulk = sulks[minute.society.id % sulks.size]
  ["Nobody walked out, though {hurt.with_noun("member", "members")} {sulk}."]
}

const sulks: List<Text> = [
  "asked for a sigh to be minuted",
  "declined a second biscuit",
  "stacked the chairs with unnecessary force",
  "said that it was fine",
  "wrote to the Gazette as “Disgusted”",
  "did not join in the vote of thanks",
  "took no raffle tickets",
]
