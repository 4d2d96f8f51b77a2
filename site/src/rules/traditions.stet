// A tradition is the smallest thing that a club can keep or drop. Each founding club has five: a
// meeting night, a title for its chair, and one part of a custom for each of three occasions.
import ./founders { Founder }

pub table Occasion | label: Str {
  club_night       | "Club night"
  initiation       | "The initiation"
  dinner           | "The annual dinner"
}

// A custom reads as its deed, its dress, its place and then its flourish.
pub type Role = deed | dress | place | flourish

pub type Matter = night | title | custom(Occasion)

pub const matters: List<Matter> = [
  :night, :title, :custom(:club_night), :custom(:initiation), :custom(:dinner),
]

// A tradition is known by the club that supplied it, so it can't be parted from its origin.
pub data Tradition { founder: Founder, matter: Matter }

// Traditions on the same topic compete with each other, and all others are compatible.
pub type Topic = night | title | part(Occasion, Role)

// Even a committee can't keep more than this many nights or titles straight.
pub const max_per_topic = 3

pub fn Tradition.topic(self) -> Topic {
  match @matter {
    :night => :night
    :title => :title
    :custom(occasion) => :part(occasion, part_of(occasion, @founder).role)
  }
}

pub fn on_topic(listed: [Tradition], topic: Topic) -> List<Tradition> {
  listed.filter(it => it.topic() == topic)
}

// Nights compete with nights, titles with titles, and parts with the same kind of part for the same
// occasion.
pub proof fn what_competes(one: Tradition, other: Tradition) {
  claim (one.topic() == other.topic())
    == (one.matter == other.matter and match one.matter {
      :night | :title => true
      :custom(occasion) =>
        part_of(occasion, one.founder).role == part_of(occasion, other.founder).role
    })
}

pub fn traditions_of(founder: Founder) -> List<Tradition> {
  claim every tradition: Tradition { result.has(tradition) == (tradition.founder == founder) }
  claim result.all_distinct(it => it.topic())

  matters.map(matter => Tradition { founder, matter })
}

// The prop is the piece of equipment that an officer has to look after.
pub data Part { role: Role, words: Literal, prop: Literal }

fn part(role: Role, words: Literal, prop: Literal) -> Part { Part { role, words, prop } }

pub table part_of(occasion: Occasion, founder: Founder) -> Part {
  :club_night | :bowlers    => part(:deed, "bowling", "Woods")
  :club_night | :anglers    => part(:deed, "fishing", "Maggots")
  :club_night | :dancers    => part(:deed, "capering", "Hankies")
  :club_night | :beekeepers => part(:dress, "in veils", "Veils")
  :club_night | :players    => part(:dress, "in false beards", "Beards")
  :club_night | :swimmers   => part(:dress, "in bathing caps", "Caps")
  :club_night | :ringers    => part(:place, "up the church tower", "Ladder")
  :club_night | :growers    => part(:place, "behind the potting shed", "Shed")
  :club_night | :gazers     => part(:place, "on the Co-op roof", "Skylight")
  :club_night | :bandsmen   => part(:flourish, "to a slow march", "Tuba")
  :club_night | :masters    => part(:flourish, "in total silence", "Hush")
  :club_night | :fanciers   => part(:flourish, "under circling pigeons", "Umbrella")
  :initiation | :beekeepers => part(:deed, "fumigating", "Smoker")
  :initiation | :ringers    => part(:deed, "hoisting", "Rope")
  :initiation | :swimmers   => part(:deed, "ducking", "Towel")
  :initiation | :bowlers    => part(:dress, "in spotless whites", "Starch")
  :initiation | :anglers    => part(:dress, "in waders", "Waders")
  :initiation | :gazers     => part(:dress, "in dressing gowns", "Gowns")
  :initiation | :fanciers   => part(:place, "in the pigeon loft", "Loft")
  :initiation | :bandsmen   => part(:place, "on the bandstand", "Bandstand")
  :initiation | :players    => part(:place, "over a trapdoor", "Lever")
  :initiation | :dancers    => part(:flourish, "to a lone accordion", "Accordion")
  :initiation | :masters    => part(:flourish, "against the clock", "Clock")
  :initiation | :growers    => part(:flourish, "by the rules of the seed catalogue", "Catalogue")
  :dinner     | :beekeepers => part(:deed, "toasting the queen bee", "Mead")
  :dinner     | :growers    => part(:deed, "carving a giant marrow", "Saw")
  :dinner     | :fanciers   => part(:deed, "passing the salt by pigeon", "Salt")
  :dinner     | :bandsmen   => part(:dress, "in gold braid", "Braid")
  :dinner     | :dancers    => part(:dress, "in ribbons", "Ribbons")
  :dinner     | :masters    => part(:dress, "in paper crowns", "Crowns")
  :dinner     | :bowlers    => part(:place, "in the pavilion", "Urn")
  :dinner     | :anglers    => part(:place, "aboard a punt", "Punt")
  :dinner     | :swimmers   => part(:place, "at the shallow end", "Lifebelt")
  :dinner     | :ringers    => part(:flourish, "to a full peal", "Earplugs")
  :dinner     | :gazers     => part(:flourish, "by starlight", "Cocoa")
  :dinner     | :players    => part(:flourish, "in rhyming couplets", "Script")
}

// The tradition's own words, such as "Tuesdays", "Hivemaster" or "in veils".
pub fn Tradition.words(self) -> Text {
  match @matter {
    :night => @founder.night
    :title => @founder.title
    :custom(occasion) => part_of(occasion, @founder).words
  }
}
