// Makes a town from a number. A saved game is that number and its motions, so changing what a
// number makes would spoil every saved game.
import random { Rng }
import ./clubs { Club }
import ./founders { Founder }
import ./people { Attachment, Hearts, Person }
import ./rolls { roll }
import ./town { Town }
import ./traditions

const clubs_per_town = 8

// Every town has these three, and draws the rest.
const staples: List<Founder> = [:bowlers, :beekeepers, :ringers]

const town_prefixes: List<Text> = [
  "Nether", "Much", "Little", "Upper", "Long", "Chipping", "Market",
]

const town_names: List<Text> = [
  "Dwindling", "Quorum", "Tedium", "Muddle", "Proxy", "Umbrage", "Dithering", "Arrears", "Abstain",
]

const honorifics: List<Text> = [
  "Mr", "Mr", "Mr", "Mr", "Mrs", "Mrs", "Mrs", "Mrs", "Miss", "Miss", "Miss", "Dr", "Major",
  "Canon", "Nurse", "Old Mr", "Dame", "Sergeant",
]

const surnames = """
  Ackroyd Applejohn Bagshaw Bellwether Blenkin Bracegirdle Bunce Catchpole Chivers Clutterbuck
  Crabtree Dabney Dimmock Dobbs Eccles Entwistle Fairweather Fenn Figgis Gedge Goodbody Gosling
  Grubb Haddock Hardcastle Hobday Inchbald Ivory Jellicoe Jupp Kettle Khan Larkspur Levy Loam
  Lovibond Marchbanks Mossop Mudge Nettles Nuttall Oddie Okoro Ollerton Parfitt Pargeter Peachey
  Pettigrew Pym Quill Ramsbottom Rossi Rumbold Scrope Singh Spragg Sprigg Tapp Thring Tibbs Trubshaw
  Umpleby Upjohn Varley Voysey Wagstaff Whipple Winkworth Wragge Yallop Yeo Zeal
  """

pub fn found(seed: u32) -> Town {
  claim result.minutes.is_empty() and result.clubs.size == 8

  var rng = random.new(seed)
  name = "{pick(edit rng, town_prefixes)} {pick(edit rng, town_names)}"
  drawn = rng.sample(Founder.all.filter(it => not staples.has(it)), clubs_per_town - staples.size)

  // No two people share a surname.
  var spare_surnames = surnames.words().list().map(word => "{word}")
  rng.shuffle(edit spare_surnames)

  Town(name, recruit(edit rng, staples + drawn, spare_surnames))
}

fn recruit(edit rng: Rng, founders: [Founder], spare_surnames: [Text]) -> List<Club> {
  proved require founders.all_distinct(it => it)
  claim town.are_founding_clubs(result) and result.size == founders.size

  var founding = List<Club>(), population = 0
  for at, founder in founders {
    invariant founding.size == at and population == roll(founding).size
    invariant every i, club in founding { club.id == i and club.founders == [founders[i]] }
    invariant every club in founding { club.members.all(it => club.founders == [it.founder]) }
    invariant every i, member in roll(founding) { member.id == i }

    var members = List<Person>()
    for _ in 0..5 + rng.below(4) {
      invariant every i, member in members {
        member.id == population + i and member.founder == founder
      }

      id = population + members.size
      members.push(person(edit rng, id, spare_surnames[id], founder))
    }

    club = clubs.founding_club(at, founder, members) else panic("it has members")
    prove club.members == members
    founding.push(club)
    population += members.size
  }

  founding
}

// Most people will bear the loss of any one thing. A few diehards won't give up their dearest.
fn person(edit rng: Rng, id: Int, surname: Str, founder: Founder) -> Person {
  hearts: List<Hearts> = [3, 2, 1]
  cared_for = rng.sample(traditions.matters, hearts.size)
  tolerances: List<Size> = [2, 3, 3, 4, 4, 4, 5, 5, 5, 5]
  Person {
    id,
    name: "{pick(edit rng, honorifics)} {surname}",
    founder,
    attachments: List.filled_by(hearts.size, i => Attachment {
      matter: cared_for[i],
      hearts: hearts[i],
    }),
    tolerance: pick(edit rng, tolerances),
  }
}

fn pick<T: Copy>(edit rng: Rng, items: [T]) -> T { items[rng.below(items.size)] }
