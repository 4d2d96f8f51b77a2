// A whole game in a few characters, for a link. It's the town's number and then each motion, as in
// "11-1.2.ffbf". A merger has two ids, and then a letter for the name and one for each clash. If
// its chair was picked, their id comes last, as in "1.2.ffbf.16". A revival, such as "8.r.cn", has
// an id and an r, and then two letters for what's revived and two for anything that's given up. A
// link has all that in an envelope.
import ./business { Business }
import ./clashes { Ruling }
import ./clubs { Club }
import ./envelope
import ./founders { Founder }
import ./founding
import ./merger { Merger, Side, Terms }
import ./record { Record }
import ./revival { Plan, Revival }
import ./sameness { is_motion_of, is_same_game }
import ./spelling { are_spelled, ends_with, letters_for, letters_of, word_for }
import ./town { MergerMotion, Motion, RevivalMotion, Town, is_in_order }
import ./traditions { Matter, Tradition }

// A game's link is never refused, and gives the same town as the game, with the same minutes.
pub proof fn a_link_gives_the_same_town(record: Record) {
  claim if record.replay() returns town
      and write(record) returns text
      and read_game(text) returns found {
    found is some(played) and is_same_game(played, town)
  }

  if spell_out(record) returns spelled { envelope.what_is_sealed_opens(spelled) }
}

// However little is lost from the end of a game's link, what's left is never taken for a game.
pub proof fn a_cut_link_gives_no_town(record: Record, cut: Str) {
  claim if write(record) returns link
      and link.starts_with(cut)
      and cut.size < link.size
      and read_game(cut) returns found {
    found is none
  }

  if spell_out(record) returns spelled { envelope.a_cut_envelope_never_opens(spelled, cut) }
}

// A link that's passed on gives the same town as it did, and can't be cut even if it's an old one.
pub proof fn a_renewed_link_is_as_good_as_new(link: Str, cut: Str) {
  claim if read_game(link) returns some(sent)
      and renew(link) returns renewed
      and read_game(renewed) returns found {
    identical(found, some(sent))
  }

  claim if renew(link) returns renewed
      and renewed.starts_with(cut)
      and cut.size < renewed.size
      and read_game(cut) returns found {
    found is none
  }

  if envelope.open(link) is some(spelled) {
    envelope.what_is_sealed_opens(spelled)
    envelope.a_cut_envelope_never_opens(spelled, cut)
  }
}

pub fn write(record: Record) -> Text { envelope.seal(spell_out(record)) }

// The same link in an envelope, whether or not it came in one.
pub fn renew(link: Str) -> Text {
  envelope.seal(envelope.open(link) else panic("only a legible link is passed on"))
}

// Returns none unless it's a game that could have been played.
pub fn read_game(link: Str) -> Town? { read_words(try envelope.open(link)) }

fn spell_out(record: Record) -> Text {
  claim record.replay() returns _ and result == spelling.link(record.seed, record.replay().minutes)

  words = record.replay().minutes.map(minute => write_motion(minute))
  (["{record.seed}"] + words).join("-")
}

fn write_motion(minute: Business) -> Text {
  proved require is_in_order(minute)
  claim result == word_for(minute)
  claim never panics

  match minute {
    :merger(it) => write_merger(it)
    :revival(it) => "{it.club.id}.r.{write_plan(it.plan)}"
  }
}

fn write_plan(plan: Plan) -> Text {
  given_up = plan.given_up else return write_tradition(plan.revived)
  write_tradition(plan.revived) + write_tradition(given_up)
}

fn write_tradition(tradition: Tradition) -> Text {
  "{Char(founder_letter(tradition.founder))}{Char(matter_letter(tradition.matter))}"
}

fn write_merger(minute: Merger) -> Text {
  proved require merger.is_all_settled(minute.first, minute.second, minute.terms.rulings)
  claim result == word_for(:merger(minute))
  claim never panics

  var word = "{minute.first.id}.{minute.second.id}.{Char(side_letter(minute.terms.named_after))}"
  for clash in clashes.between(minute.first, minute.second) {
    ruling = minute.terms.rulings.get(clash.topic) else panic("it was carried, so it was settled")
    word.push(ruling_letter(ruling))
  }

  if minute.terms.chair is some(id) { word.add(".{id}") }
  word
}

fn read_words(text: Str) -> Town? {
  claim every record: Record {
    every town: Town {
      if spelling.is_link_to(text, record, town) { keeps_up(result, town) }
    }
  } by {
    spelling.link_spells_the_record(text, record, town)
  }

  words = text.split('-').list()
  play(founding.found(try u32.of(try words[0].to_int())), words[1..])
}

fn play(start: Town, words: [Str]) -> Town? {
  claim every motions: List<Motion> {
    if are_spelled(start, motions, words) { keeps_up(result, start.after_all(motions)) }
  }

  var played = copy start
  for year, word in words {
    invariant every motions: List<Motion> {
      if are_spelled(start, motions, words) { keeps_up(played, start.after_all(motions[..year])) }
    }

    next = play_year(played, word)
    prove every motions: List<Motion> {
      if are_spelled(start, motions, words) { keeps_up(next, start.after_all(motions[..year + 1])) }
    }

    played = try next
  }

  played
}

fn play_year(played: Town, word: Str) -> Town? {
  claim every model: Town {
    every carried: Motion {
      if is_same_game(played, model) and ends_with(model.after(carried), word) {
        keeps_up(result, model.after(carried))
      }
    }
  } by {
    if model.after(carried) is some(next) and read_motion(word, played) is some(motion) {
      sameness.same_games_stay_the_same(model, carried, next, played, motion)
    }
  }

  played.after(try read_motion(word, played))
}

spec fn keeps_up(follower: Town?, model: Town?) -> Bool {
  follower is some(one) and model is some(other) and is_same_game(one, other)
}

fn read_motion(word: Str, played: Town) -> Motion? {
  claim every minute: Merger {
    if word == word_for(:merger(minute))
        and played.clubs.has(minute.first)
        and played.clubs.has(minute.second)
        and merger.is_all_settled(minute.first, minute.second, minute.terms.rulings) {
      result is some(motion) and is_motion_of(motion, :merger(minute))
    }
  } by {
    spelling.merger_comes_apart(minute)
  }

  claim every minute: Revival {
    if word == word_for(:revival(minute)) {
      result is some(motion) and is_motion_of(motion, :revival(minute))
    }
  }

  match word.split('.').list() {
    [club, "r", letters] =>
      :revival(RevivalMotion { club: try club.to_int(), plan: try read_plan(letters) })
    [first, second, letters] => read_merger(first, second, letters, none, played)
    [first, second, letters, chair] =>
      read_merger(first, second, letters, some(try chair.to_int()), played)
    else => none
  }
}

fn read_merger(first_id: Str, second_id: Str, letters: Str, chair: Int?, played: Town) -> Motion? {
  claim every minute: Merger {
    if first_id == signed_decimal(minute.first.id)
        and second_id == signed_decimal(minute.second.id)
        and letters == letters_for(minute)
        and chair == minute.terms.chair
        and played.clubs.has(minute.first)
        and played.clubs.has(minute.second)
        and merger.is_all_settled(minute.first, minute.second, minute.terms.rulings) {
      result is some(motion) and is_motion_of(motion, :merger(minute))
    }
  }

  (first, second) =
    (try played.club(try first_id.to_int()), try played.club(try second_id.to_int()))
  terms = try read_terms(letters, chair, first, second)
  :merger(MergerMotion { first: first.id, second: second.id, terms })
}

fn read_plan(letters: Str) -> Plan? {
  claim every plan: Plan {
    if letters == letters_of(plan) { result == some(plan) }
  }

  if letters.size != 2 and letters.size != 4 { return none }
  revived = try read_tradition(letters[0], letters[1])
  if letters.size == 2 { return Plan { revived } }
  Plan { revived, given_up: some(try read_tradition(letters[2], letters[3])) }
}

fn read_tradition(founder: u8, matter: u8) -> Tradition? {
  claim every it: Tradition {
    if founder == founder_letter(it.founder) and matter == matter_letter(it.matter) {
      result == some(it)
    }
  }

  Tradition {
    founder: try Founder.all.first_where(it => founder_letter(it) == founder),
    matter: try traditions.matters.first_where(it => matter_letter(it) == matter),
  }
}

fn read_terms(letters: Str, chair: Int?, first: Club, second: Club) -> Terms? {
  claim every minute: Merger {
    if letters == letters_for(minute)
        and chair == minute.terms.chair
        and minute.first == first
        and minute.second == second
        and merger.is_all_settled(first, second, minute.terms.rulings) {
      result is some(terms) and sameness.are_same_terms(first, second, terms, minute.terms)
    }
  }

  agenda = clashes.between(first, second)
  if letters.size != agenda.size + 1 { return none }

  named_after = try Side.all.first_where(it => side_letter(it) == letters[0])
  var terms = Terms { named_after, chair }
  for i, clash in agenda {
    invariant side_letter(terms.named_after) == letters[0] and terms.chair == chair
    invariant every j in 0..i {
      terms.rulings.get(agenda[j].topic) is some(ruling) and ruling_letter(ruling) == letters[j + 1]
    }

    terms.rulings[clash.topic] =
      try Ruling.all.first_where(it => ruling_letter(it) == letters[i + 1])
  }

  terms
}

pub fn side_letter(side: Side) -> Ascii {
  if side == :first { 'f' } else { 's' }
}

pub table ruling_letter(ruling: Ruling) -> Ascii {
  :first  => 'f'
  :second => 's'
  :both   => 'b'
}

pub table founder_letter(founder: Founder) -> Ascii {
  :bowlers    => 'a'
  :beekeepers => 'b'
  :ringers    => 'c'
  :anglers    => 'd'
  :dancers    => 'e'
  :players    => 'f'
  :swimmers   => 'g'
  :growers    => 'h'
  :gazers     => 'i'
  :bandsmen   => 'j'
  :masters    => 'k'
  :fanciers   => 'l'
}

pub table matter_letter(matter: Matter) -> Ascii {
  :night               => 'n'
  :title               => 't'
  :custom(:club_night) => 'c'
  :custom(:initiation) => 'i'
  :custom(:dinner)     => 'd'
}
