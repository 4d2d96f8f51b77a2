// The Secretary's account of each revival.
import ../rules/clubs { Club }
import ../rules/revival { Revival }
import ./chronicle { Entry }
import ./english { listing }
import ./wording

pub fn entry(minute: Revival, year: Int) -> Entry {
  (society, revived) = (minute.society, minute.plan.revived)
  Entry {
    opening: "The {society.label()} revived {wording.keepsake(revived)},"
      + " which they had from the {revived.founder.label()}. {joke(discoveries, year)}"
      + " {chronicle.arrangements(society)}",
    customs: if revived.matter is :custom(occasion) {
      "Members found themselves {society.custom(occasion).description()}."
    } else {
      none
    },
    losses: losses(minute),
    homecoming: homecoming(minute.homecomers, year),
    dissent: minute.splinters.map(it => chronicle.walkout(it, society)),
  }
}

fn losses(minute: Revival) -> Text? {
  given_up = wording.keepsake(try minute.plan.given_up)
  calm = if minute.splinters.is_empty() { " Nobody walked out." } else { "" }
  "To make room, it was resolved to give up {given_up}.{calm}"
}

fn homecoming(homecomers: [Club], year: Int) -> Text {
  if homecomers.is_empty() { return "Nobody came home. {joke(vigils, year)}" }

  arrivals = homecomers.map(club => {
    "{listing(club.members.map(it => it.name))} came home from the {club.label()}."
  })

  "{arrivals.join(" ")} {joke(welcomes, year)}"
}

// Nothing has lapsed in the first year, so with nine of each, no joke is told twice in a game.
fn joke(jokes: [Text], year: Int) -> Text { jokes[year % jokes.size] }

const discoveries: List<Text> = [
  "The Secretary denied that it had ever stopped.",
  "Nobody could remember how it went, and three people demonstrated.",
  "The instructions had been found under the short leg of the piano.",
  "It was proposed by those who had abolished it, and they were thanked for their vision.",
  "The oldest member was woken, and confirmed that it used to be better.",
  "The page that did away with it was found to have been eaten by mice.",
  "It was described to the Gazette as dating from the Druids.",
  "The Treasurer had ascertained that it was free.",
  "The minute's silence that had been held for it was formally rescinded.",
]

const welcomes: List<Text> = [
  "A fatted calf being beyond the funds, there was seed cake.",
  "Nothing was said about the past, at some length.",
  "Arrears of subscription were mentioned at the door.",
  "The absence was entered in the register as a cold.",
  "The good teapot reappeared on the same evening, and no questions were asked.",
  "Each side graciously accepted the apology that the other had not made.",
  "There was not a dry eye in the hall, the stove being what it is.",
  "The spare key was handed in, and so were four copies of it.",
  "Certain remarks were withdrawn, and kept for later.",
]

const vigils: List<Text> = [
  "The extra sandwiches were minuted as a loss.",
  "A lamp was left in the window until the Treasurer noticed.",
  "There was a knock at nine, but it was about a bicycle.",
  "The bunting was said to have been for something else.",
  "The speech of welcome was delivered regardless.",
  "It was agreed to blame the post.",
  "The borrowed chairs went back to the Methodists.",
  "The door was left ajar, and a cat attended.",
  "The committee wished it known that it had not been waiting.",
]
