import ./outlook { Prospect }

const roost = 0
const hedge = 1
const clearing = 2
const pile = 3

fn usual(forecast: night.Forecast = 12) -> Outlook {
  Outlook {
    forecast,
    wariness: 8,
    prospects: [
      Prospect { site: :landmark(:spruce), habitat: :roost, exposure: 0, luck: 0 },
      Prospect { site: :landmark(:holly), habitat: :hedge, exposure: 4, luck: 880 },
      Prospect { site: :landmark(:stubble), habitat: :clearing, exposure: 90, luck: 400 },
    ],
  }
}

test "a lean bird is careful at dawn, gambles late, and rests once it's fat enough" {
  plan = Plan(usual(), 0)
  expect plan.best(0, 30) == hedge
  expect plan.best(28, 80) == clearing
  expect plan.best(28, 150) == roost
}

test "a bird with no hope left goes where there's most to eat" {
  plan = Plan(usual(), 31)
  expect (plan.odds(31, 10), plan.best(31, 10)) == (0, clearing)
}

test "a hawk keeps a bird in cover while there's time, but not at the last" {
  expect Plan(usual(), 0).best(17, 60) == clearing
  expect Plan(Outlook { ..usual(), calm_from: 19 }, 0).best(17, 60) == hedge
  expect Plan(Outlook { ..usual(), calm_from: 32 }, 0).best(30, 80) == clearing
}

// Tries every choice and every stroke of luck, forward in time, with the rules written out again.
fn searched(turn: Int, reserves: Int) -> F64 {
  if reserves <= 0 { return 0.0 }
  if turn == 32 { return F64(night.dawn_odds(reserves, 12)) / 1e9 }
  options = [(1, 0, 0.0, 0.0), (2, 7, 0.88, 0.04), (2, 16 + turn * turn / 30, 0.4, 0.9)]
  var best = 0.0
  for (effort, meal, luck, exposure) in options {
    cost = effort + reserves / 80
    fed = searched(turn + 1, min(reserves + meal, 240) - cost)
    unfed = searched(turn + 1, reserves - cost)
    caught = 0.008 * exposure * (0.1 + 0.003 * F64(reserves))
    best = max(best, (1.0 - caught) * (luck * fed + (1.0 - luck) * unfed))
  }

  best
}

test "the plan agrees with a search of every future" (reserves: Fat) {
  plan = Plan(usual(), 27)
  for turn in 27..32 {
    expect (F64(plan.odds(turn, reserves)) / 1e9 - searched(turn, reserves)).abs() < 1e-7
  }
}

test "a bird with no hope left doesn't plan on a pile that will be gone" {
  var beliefs = usual(forecast: 30)
  beliefs.prospects.push(Prospect {
    site: :pile(1),
    habitat: :seed,
    exposure: 4,
    luck: 950,
    lasts_until: 30,
  })

  plan = Plan(beliefs, 29)
  expect (plan.odds(29, 10), plan.best(29, 10)) == (0, pile)
  expect (plan.odds(30, 10), plan.best(30, 10)) == (0, clearing)
}
