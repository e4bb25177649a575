import ./habitat { Exposure, Habitat, PerMille }
import ./outlook { Prospect }

const roost = 0
const hedge = 1
const clearing = 2
const pile = 3

fn usual(forecast: night.Forecast = 12) -> Outlook {
  Outlook {
    forecast,
    wariness: 8,
    prospects: [
      Prospect { site: :landmark(:spruce), habitat: :roost, exposure: 0, luck: 0 },
      Prospect { site: :landmark(:holly), habitat: :hedge, exposure: 4, luck: 880 },
      Prospect { site: :landmark(:stubble), habitat: :clearing, exposure: 90, luck: 400 },
    ],
  }
}

test "a lean bird is careful at dawn, gambles late, and rests once it's fat enough" {
  plan = Plan(usual(), 0)
  expect plan.best(0, 30) == hedge
  expect plan.best(28, 80) == clearing
  expect plan.best(28, 150) == roost
}

test "a bird with no hope left goes where there's most to eat" {
  plan = Plan(usual(), 31)
  expect (plan.odds(31, 10), plan.best(31, 10)) == (0, clearing)
}

test "a hawk keeps a bird in cover while there's time, but not at the last" {
  expect Plan(usual(), 0).best(17, 60) == clearing
  expect Plan(Outlook { ..usual(), calm_from: 19 }, 0).best(17, 60) == hedge
  expect Plan(Outlook { ..usual(), calm_from: 32 }, 0).best(30, 80) == clearing
}

test "at an alarm in the last turn, staying is worth a meal, and fleeing what's left after a dash" {
  (kind, exposure, luck, reserves, percents) = each(
    (Habitat.clearing, 75, 350, 90, (31, 0)),
    (Habitat.seed, 100, 950, 135, (87, 88)),
    (Habitat.seed, 100, 950, 128, (87, 60)),
  )

  prospects = [Prospect { site: :pile(1), habitat: kind, exposure, luck }]
  plan = Plan(Outlook { ..usual(), prospects }, 31)
  expect (
    percent(plan.rating_of_staying(0, reserves)),
    percent(plan.rating_of_fleeing(0, reserves)),
  ) == percents
}

fn percent(odds: Odds) -> Int { (odds + 5_000_000) / 10_000_000 }

// Tries every choice and every stroke of luck, forward in time, with the rules written out again.
fn searched(turn: Int, reserves: Int) -> F64 {
  if reserves <= 0 { return 0.0 }
  if turn == 32 { return F64(night.dawn_odds(reserves, 12)) / 1e9 }
  options = [(1, 0, 0.0, 0.0), (2, 7, 0.88, 0.04), (2, 16 + turn * turn / 30, 0.4, 0.9)]
  var best = 0.0
  for (effort, meal, luck, exposure) in options {
    cost = effort + reserves / 80
    fed = searched(turn + 1, min(reserves + meal, 240) - cost)
    unfed = searched(turn + 1, reserves - cost)
    caught = 0.008 * exposure * (0.1 + 0.003 * F64(reserves))
    best = max(best, (1.0 - caught) * (luck * fed + (1.0 - luck) * unfed))
  }

  best
}

test "the plan agrees with a search of every future" (reserves: Fat) {
  plan = Plan(usual(), 27)
  for turn in 27..32 {
    expect (F64(plan.odds(turn, reserves)) / 1e9 - searched(turn, reserves)).abs() < 1e-7
  }
}

test "a bird with no hope left doesn't plan on a pile that will be gone" {
  var beliefs = usual(forecast: 30)
  beliefs.prospects.push(Prospect {
    site: :pile(1),
    habitat: :seed,
    exposure: 4,
    luck: 950,
    lasts_until: 30,
  })

  plan = Plan(beliefs, 29)
  expect (plan.odds(29, 10), plan.best(29, 10)) == (0, pile)
  expect (plan.odds(30, 10), plan.best(30, 10)) == (0, clearing)
}

// ## Any beliefs, against a plain model

type Hour = Int where 0 <= it <= 34
data Place { kind: Habitat, exposure: Exposure, luck: PerMille, lasts_until: Hour }
type Places = List<Place> where 1 <= it.size <= 4
data Beliefs { forecast: night.Forecast, wariness: PerMille, calm_from: Hour, places: Places }

fn Beliefs.outlook(self) -> Outlook {
  prospects = @places.map(place => Prospect {
    site: :pile(1),
    habitat: place.kind,
    exposure: place.exposure,
    luck: place.luck,
    lasts_until: place.lasts_until,
  })

  Outlook { forecast: @forecast, wariness: @wariness, calm_from: @calm_from, prospects }
}

// The model calls nothing from the rules, so that no slip can be in both.
fn Beliefs.odds_at_sunset(self, reserves: Int) -> F64 {
  var survived = 0
  for throw in 0..25 {
    if reserves > 72 + 4 * (@forecast + throw / 5 - throw % 5) { survived += 1 }
  }

  F64(survived) / 25.0
}

fn Beliefs.odds_at(self, place: Place, turn: Int, reserves: Int, next: [F64]) -> F64 {
  if reserves == 0 { return 0.0 }
  (effort, meal) = match place.kind {
    :roost => (1, 0)
    :hedge => (2, 7)
    :clearing => (2, 16 + turn * turn / 30)
    :seed => (2, 20)
  }

  cost = effort + reserves / 80
  (fed, unfed) = (next[max(min(reserves + meal, 240) - cost, 0)], next[max(reserves - cost, 0)])
  luck = if turn < place.lasts_until { F64(place.luck) / 1000.0 } else { 0.0 }
  stoops = if turn < @calm_from { 0.25 } else { F64(@wariness) / 1000.0 }
  caught = stoops * F64(place.exposure) / 100.0 * (0.1 + 0.003 * F64(reserves))
  (1.0 - caught) * (luck * fed + (1.0 - luck) * unfed)
}

// Nothing can catch a bird that flees, and it eats nothing.
fn odds_after_a_dash(place: Place, reserves: Int, next: [F64]) -> F64 {
  in_cover = max(reserves - 2, 0)
  next[max(in_cover - (if place.kind == :roost { 1 } else { 2 }) - in_cover / 80, 0)]
}

// A plan rounds down twice in each of its 32 turns, by less than a billionth each time.
fn is_close(rated: Odds, odds: F64) -> Bool { (F64(rated) / 1e9 - odds).abs() < 64e-9 }

test "every rating, at every hour and weight, is the true odds under the bird's beliefs" (
  beliefs: Beliefs,
  alarm: Turn,
) {
  (plan, held_at_alarm) = (Plan(beliefs.outlook(), 0), Plan(beliefs.outlook(), alarm))
  alarmed = Beliefs { ..beliefs, calm_from: 34 }
  var next = List.filled_by(241, reserves => beliefs.odds_at_sunset(reserves))
  for turn in reverse 0..32 {
    var row = List.filled(241, 0.0)
    for reserves in 0..=240 {
      for option, place in beliefs.places {
        odds = beliefs.odds_at(place, turn, reserves, next)
        expect is_close(plan.rating(option, turn, reserves), odds)
        row[reserves] = max(row[reserves], odds)
        if turn != alarm { continue }
        staying = alarmed.odds_at(place, turn, reserves, next)
        fleeing = odds_after_a_dash(place, reserves, next)
        expect is_close(held_at_alarm.rating_of_staying(option, reserves), staying)
        expect is_close(held_at_alarm.rating_of_fleeing(option, reserves), fleeing)
      }

      expect is_close(plan.odds(turn, reserves), row[reserves])
    }

    next = row
  }
}
