import ../rules/revival { Plan }
import ../rules/samples { exiles, night, wednesdays_for }
import ../rules/traditions { Tradition }

fn revived(plan: Plan, others: [Club] = []) -> Revival {
  revival.revive(samples.three_nights(), plan, others, [])
}

test "an entry names what was revived and given up, who came home and who left" {
  written =
    entry(revived(wednesdays_for(night(:beekeepers)), others: [exiles([7]), exiles([8, 9])]), 1928)
  expect written.opening
    == "The Bee Ringers revived meeting on Wednesdays, which they had from the Bell Ringers."
      + " The instructions had been found under the short leg of the piano. They were to meet on"
      + " Mondays, wet Saturdays and Wednesdays by turns, under Member 1 as Hivemaster."
  expect written.customs is none
  expect written.losses == "To make room, it was resolved to give up meeting on Tuesdays."
  expect written.homecoming
    == "Member 7 came home from the Bell Ringers. Member 8 and Member 9 came home from the"
      + " Bell Ringers. Arrears of subscription were mentioned at the door."
  expect written.dissent == [
    "Member 0 walked out to form the Real Bee Ringers."
      + " “Take away meeting on Tuesdays and what are we? A crowd,” said Member 0.",
  ]
}

test "an entry says so when nobody moves, and tells a custom as it now reads" {
  expect entry(revived(wednesdays_for(night(:bowlers))), 1928).losses
    == "To make room, it was resolved to give up meeting on Mondays. Nobody walked out."

  hoisting = Tradition { founder: :ringers, matter: :custom(:initiation) }
  written = entry(revived(Plan { revived: hoisting }), 1928)
  expect written.customs
    == "Members found themselves fumigating and hoisting newcomers in spotless whites."
  expect written.homecoming
    == "Nobody came home. There was a knock at nine, but it was about a bicycle."
  expect written.losses is none and written.dissent.is_empty()
}

test "no joke is told twice in a game" {
  years = List.filled_by(9, i => 1928 + i)
  told = [discoveries, welcomes, vigils].flat_map(jokes => years.map(year => joke(jokes, year)))
  expect Set.of(told).size == 27
}
