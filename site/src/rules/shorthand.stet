// A whole game in a few characters, for a link. It's the town's number and then each motion, as in
// "11-1.2.ffbf". A motion has two ids, and then a letter for the name and one for each clash.
import ./clashes { Ruling }
import ./founding
import ./merger { Merger, Side, Terms }
import ./record { Record }
import ./sameness
import ./town { Motion, Town }

pub fn write(record: Record) -> Text {
  words = record.replay().minutes.map(minute => write_motion(minute))
  (["{record.seed}"] + words).join("-")
}

fn write_motion(minute: Merger) -> Text {
  var word = "{minute.first.id}.{minute.second.id}.{Char(side_letter(minute.terms.named_after))}"
  for clash in clashes.between(minute.first, minute.second) {
    ruling = minute.terms.rulings.get(clash.topic) else panic("it was carried, so it was settled")
    word.push(ruling_letter(ruling))
  }

  word
}

// Returns none unless it's a game that could have been played.
pub fn read_game(text: Str) -> Town? {
  words = text.split('-').list()
  var played = founding.found(try u32.of(try words[0].to_int()))
  for word in words[1..] {
    played.carry(try read_motion(word, played)) catch _ { return none }
  }

  played
}

fn read_motion(word: Str, played: Town) -> Motion? {
  [first_id, second_id, letters] = word.split('.').list() else return none
  (first, second) =
    (try played.club(try first_id.to_int()), try played.club(try second_id.to_int()))
  agenda = clashes.between(first, second)
  if letters.size != agenda.size + 1 { return none }

  var terms = Terms { named_after: try Side.all.first_where(it => side_letter(it) == letters[0]) }
  for i, clash in agenda {
    terms.rulings[clash.topic] =
      try Ruling.all.first_where(it => ruling_letter(it) == letters[i + 1])
  }

  Motion { first: first.id, second: second.id, terms }
}

fn side_letter(side: Side) -> Ascii {
  if side == :first { 'f' } else { 's' }
}

table ruling_letter(ruling: Ruling) -> Ascii {
  :first  => 'f'
  :second => 's'
  :both   => 'b'
}
