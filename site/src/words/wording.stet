// What clubs, offices and traditions are called.
import ../rules/clubs { Club }
import ../rules/committee { Office }
import ../rules/customs
import ../rules/traditions { Occasion, Role, Topic, Tradition, on_topic }
import ./english { listing }

pub fn formal_name(club: Club, town_name: Str) -> Text {
  pursuits = listing(club.founders.map(founder => "{founder.pursuit}"))
  words = [town_name, club.name.prefix[..], style_for(club.founders.size), pursuits[..]]
  kind = if club.founders.size == 1 { "Club" } else { "Society" }
  "The {words.filter(word => not word.is_empty()).join(" ")} {kind}"
}

table style_for(founder_count: Int) -> Str {
  1     => ""
  2     => "Joint"
  3..=5 => "Amalgamated"
  else  => "Grand Amalgamated"
}

pub fn motto(club: Club) -> Text {
  (head, tail) = (club.name.head, club.name.tail)
  if head == tail { "{head.virtue} Above All" } else { "Through {head.virtue} to {tail.virtue}" }
}

pub fn office_title(club: Club, office: Office) -> Text {
  charges = committee.charges(club, office)
  :custodian(occasion) = office else return together(:title, charges)
  props = charges.map(it => "{traditions.part_of(occasion, it.founder).prop}")
  "{custodian_of(occasion)} of the {listing(props)}"
}

table custodian_of(occasion: Occasion) -> Str {
  :club_night => "Keeper"
  :initiation => "Warden"
  :dinner     => "Steward"
}

pub fn nights(club: Club) -> Text { together(:night, on_topic(club.traditions, :night)) }

// The traditions on one topic, as they read when they're all kept.
pub fn together(topic: Topic, kept: [Tradition]) -> Text {
  words = kept.map(it => it.words())
  match topic {
    :night => if words.size > 1 { "{listing(words)} by turns" } else { listing(words) }
    :title => words.join("-")
    :part(occasion, role) =>
      customs.custom_for(occasion, kept).phrases_for(role).map(it => it.words).join(" ")
  }
}

// A tradition as something that one might miss, such as "meeting in veils".
pub fn keepsake(tradition: Tradition) -> Text {
  match tradition.matter {
    :night => "meeting on {tradition.words()}"
    :title => "the title of {tradition.words()}"
    :custom(occasion) => customs.custom_for(occasion, [tradition]).description()
  }
}

pub fn question(topic: Topic) -> Text {
  match topic {
    :night => "When shall we meet?"
    :title => "What is the chair called?"
    :part(occasion, role) => "{occasion.label}: {question_about(role)}"
  }
}

table question_about(role: Role) -> Str {
  :deed     => "what is done?"
  :dress    => "what is worn?"
  :place    => "where is it held?"
  :flourish => "in what manner?"
}
