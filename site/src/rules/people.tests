const tuesdays = Tradition { founder: :beekeepers, matter: :night }
const veils = Tradition { founder: :beekeepers, matter: :custom(:club_night) }
const mondays = Tradition { founder: :bowlers, matter: :night }

fn beekeeper(tolerance: Size) -> Person {
  attachments: List<Attachment> = [
    Attachment { matter: :night, hearts: 2 },
    Attachment { matter: :custom(:club_night), hearts: 3 },
  ]

  Person { id: 0, name: "Miss Comb", founder: :beekeepers, attachments, tolerance }
}

test "a loss that equals the tolerance is borne, and one heart more isn't" {
  expect beekeeper(2).mood([tuesdays, veils]) == :content
  expect beekeeper(2).mood([veils]) == :grumbling
  expect beekeeper(2).mood([tuesdays]) == :leaving
}

test "losses add up" {
  expect beekeeper(4).loss([]) == 5
  expect beekeeper(4).would_leave([]) and not beekeeper(5).would_leave([])
}

test "another club's night is no substitute for one's own" {
  expect beekeeper(2).loss([mondays, veils]) == 2
  expect beekeeper(2).hearts_for(mondays) == 0 and beekeeper(2).hearts_for(tuesdays) == 2
}

test "grievances begin with the dearest" {
  expect beekeeper(2).grievances([mondays]) == [veils, tuesdays]
  expect beekeeper(2).grievances([veils]) == [tuesdays]
}
