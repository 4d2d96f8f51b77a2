// What a link should say inside its envelope, for the proofs in shorthand.stet. None of this is
// ever run.
import ./business { Business }
import ./clashes
import ./founding
import ./merger { Merger }
import ./record { Record }
import ./revival { Plan }
import ./shorthand { founder_letter, matter_letter, ruling_letter, side_letter }
import ./town { Motion, Town, is_in_order }
import ./traditions { Tradition }

pub spec fn link(seed: u32, minutes: [Business]) -> [u8] {
  ([signed_decimal(seed)] + minutes.map(word_for)).join("-")
}

pub spec fn word_for(minute: Business) -> [u8] {
  match minute {
    :merger(it) => signed_decimal(it.first.id)
      + "."
      + signed_decimal(it.second.id)
      + "."
      + letters_for(it)
      + ending_for(it.terms.chair)
    :revival(it) => signed_decimal(it.club.id) + "." + "r" + "." + letters_of(it.plan)
  }
}

spec fn ending_for(chair: Int?) -> [u8] {
  id = chair else return []
  "." + signed_decimal(id)
}

pub spec fn letters_of(plan: Plan) -> [u8] {
  given_up = plan.given_up else return initials(plan.revived)
  initials(plan.revived) + initials(given_up)
}

spec fn initials(tradition: Tradition) -> [u8] {
  [u8(founder_letter(tradition.founder)), u8(matter_letter(tradition.matter))]
}

pub spec fn letters_for(minute: Merger) -> [u8] {
  terms = minute.terms
  topics = clashes.disputes(minute.first, minute.second)
  [u8(side_letter(terms.named_after))]
    + topics.map(it => u8(ruling_letter(terms.rulings.get(it) else :both)))
}

pub spec fn is_link_to(text: [u8], record: Record, town: Town) -> Bool {
  record.gives(town) and text == link(record.seed, town.minutes)
}

// The motions can all be carried, and each word spells the minute of its year.
pub spec fn are_spelled(start: Town, motions: [Motion], words: [[u8]]) -> Bool {
  motions.size == words.size and every year in 0..motions.size {
    ends_with(start.after_all(motions[..year + 1]), words[year])
  }
}

pub spec fn ends_with(town: Town?, word: [u8]) -> Bool {
  town is some(it) and it.minutes.last() is some(minute) and word == word_for(minute)
}

// A link's first word is the town's number, and the others spell the motions that were carried.
pub proof fn link_spells_the_record(text: [u8], record: Record, town: Town) {
  require is_link_to(text, record, town)

  spec words = text.parts('-')
  spec carried = record.motions[..town.minutes.size]

  claim words[0] == signed_decimal(record.seed)
  claim are_spelled(founding.found(record.seed), carried, words[1..])

  link_comes_apart(record.seed, town.minutes)
  minutes_spell_motions(founding.found(record.seed), carried, town)
}

// A merger's word has three parts between its dots, and a fourth if its chair was picked.
pub proof fn merger_comes_apart(minute: Merger) {
  spec ids = [signed_decimal(minute.first.id), signed_decimal(minute.second.id)]
  spec parts = word_for(:merger(minute)).parts('.')
  claim match minute.terms.chair {
    none => parts == ids + [letters_for(minute)]
    some(id) => parts == ids + [letters_for(minute), signed_decimal(id)]
  }

  spec start = ids[0] + "." + ids[1] + "." + letters_for(minute)
  prove start.parts('.') == ids + [letters_for(minute)]
  if minute.terms.chair is some(id) {
    prove word_for(:merger(minute)) == start + "." + signed_decimal(id)
  }
}

// No word has a dash in it, since no id is negative.
proof fn link_comes_apart(seed: u32, minutes: [Business]) {
  require minutes.all(it => is_in_order(it))
  claim link(seed, minutes).parts('-') == [signed_decimal(seed)] + minutes.map(word_for)

  if minutes.last() is some(last) {
    earlier = minutes[..minutes.size - 1]
    link_comes_apart(seed, earlier)
    prove link(seed, minutes) == link(seed, earlier) + "-" + word_for(last)
    parts_join(link(seed, earlier), '-', word_for(last))
  }
}

proof fn minutes_spell_motions(start: Town, motions: [Motion], town: Town) {
  require start.minutes.is_empty() and identical(start.after_all(motions), some(town))
  claim are_spelled(start, motions, town.minutes.map(word_for))

  if motions.size > 0 and start.after_all(motions[..motions.size - 1]) is some(before) {
    minutes_spell_motions(start, motions[..motions.size - 1], before)
  }
}
