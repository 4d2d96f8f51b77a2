// A custom is what a club does on one occasion. It's fused from whichever parts the club keeps.
import ./founders { Founder }
import ./traditions { Occasion, Role, Tradition }

pub data Custom { occasion: Occasion, parts: List<Tradition> }

pub fn custom_for(occasion: Occasion, kept: [Tradition]) -> Custom {
  claim result.occasion == occasion
  claim every part: Tradition {
    result.parts.has(part) == (kept.has(part) and part.matter == :custom(occasion))
  }

  Custom { occasion, parts: kept.filter(it => it.matter == :custom(occasion)) }
}

// A run of words in a custom's description. Words that only join the parts have no source.
pub data Phrase { words: Text, source: Founder? = none }

// The description, in pieces that each say where they came from.
pub fn Custom.phrases(self) -> List<Phrase> {
  // Every part is credited to its founder, and no other club is credited with anything.
  claim every part in @parts { part.matter != :custom(@occasion) or credits(result, part) }
  claim every phrase in result { @is_fair(phrase) }

  // No part is told twice.
  claim every founder: Founder {
    result.count(it => it.source == some(founder))
      == @parts.count_of(Tradition { founder, matter: :custom(@occasion) })
  }

  var phrases = @phrases_for(:deed)
  if phrases.is_empty() { phrases.push(Phrase { words: plain_deed(@occasion) }) }
  if @occasion == :initiation { phrases.push(Phrase { words: "newcomers" }) }
  phrases + @phrases_for(:dress) + @phrases_for(:place) + @phrases_for(:flourish)
}

spec fn credits(phrases: [Phrase], part: Tradition) -> Bool {
  phrases.any(it => it.source == some(part.founder))
}

// A club is credited only beside the words of the part that it supplied, and all other words are
// padding.
spec fn Custom.is_fair(self, phrase: Phrase) -> Bool {
  founder = phrase.source else return padding.has(phrase.words)
  @parts.has(Tradition { founder, matter: :custom(@occasion) })
    and tells_of(phrase.words, @occasion, founder)
}

// A second costume loses its "in".
spec fn tells_of(words: Str, occasion: Occasion, founder: Founder) -> Bool {
  part = traditions.part_of(occasion, founder)
  words == part.words or (part.role == :dress and "in " + words == part.words)
}

const padding: List<Text> = ["meeting", "swearing in", "dining", "newcomers", "over", "or", "and"]

// So a credit can't be swapped: the words that tell of one club's part never tell of another's.
pub proof fn words_have_one_source(words: Str, occasion: Occasion, one: Founder, other: Founder) {
  require tells_of(words, occasion, one)
  claim not padding.has(words)
  claim tells_of(words, occasion, other) == (other == one)
}

pub fn Custom.description(self) -> Text { @phrases().map(phrase => phrase.words).join(" ") }

// After a compromise, a role can have several parts, as in "in veils over false beards".
pub fn Custom.phrases_for(self, role: Role) -> List<Phrase> {
  claim every part in @parts {
    part.topic() != :part(@occasion, role) or credits(result, part)
  }

  claim every phrase in result { @is_fair(phrase) }
  claim every founder: Founder {
    result.count(it => it.source == some(founder))
      == if traditions.part_of(@occasion, founder).role == role {
        @parts.count_of(Tradition { founder, matter: :custom(@occasion) })
      } else {
        0
      }
  }

  var phrases = List<Phrase>()
  for part in @parts {
    if part.topic() != :part(@occasion, role) { continue }
    var words = part.words()
    if not phrases.is_empty() {
      phrases.push(Phrase { words: conjunction(role) })
      if role == :dress { words = words.trim_prefix("in ") }
    }

    phrases.push(Phrase { words, source: part.founder })
  }

  phrases
}

table conjunction(role: Role) -> Str {
  :dress => "over"
  :place => "or"
  else   => "and"
}

// What a club does when none of its parts is a deed.
table plain_deed(occasion: Occasion) -> Str {
  :club_night => "meeting"
  :initiation => "swearing in"
  :dinner     => "dining"
}
