// What one bird believes, and how it rates one way to spend a turn.
import ./fat { Fat, max_fat }
import ./field { SiteId }
import ./habitat { Exposure, Habitat, PerMille, Turn, sure_catch, turns_per_day }
import ./night { Forecast, Odds }

// A bird that has just seen a hawk expects a stoop in this many turns out of a thousand.
pub const alarmed_wariness = 250

// A place as one bird knows it. `luck` is how often it expects to find a meal there, in any
// turn before `lasts_until`.
pub data Prospect {
  site: SiteId,
  habitat: Habitat,
  exposure: Exposure,
  luck: PerMille,
  lasts_until: Int = turns_per_day,
}

// `wariness` is how often the bird expects a hawk to stoop at it, once `calm_from` has come.
pub data Outlook {
  forecast: Forecast,
  prospects: List<Prospect>,
  wariness: PerMille,
  calm_from: Int = 0,
} where prospects.size > 0

// For each amount of fat, the odds of living from some moment until dawn.
pub type Row = List<Odds> where it.size == max_fat + 1

pub fn Outlook.threat(self, turn: Turn) -> PerMille {
  if turn < @calm_from { alarmed_wariness } else { @wariness }
}

// The same beliefs, with no hawk about and no seed on the snow.
pub fn Outlook.on_an_ordinary_day(self) -> Outlook {
  landmarks = @prospects.filter(prospect => prospect.site is :landmark(_))
  Outlook { ..self, prospects: landmarks, calm_from: 0 }
}

pub fn Prospect.luck_in(self, turn: Turn) -> PerMille {
  if turn < @lasts_until { @luck } else { 0 }
}

// The odds of seeing dawn for a bird that spends this turn here, and then has the odds in `next`.
pub fn Prospect.rate(self, turn: Turn, threat: PerMille, reserves: Fat, next: Row) -> Odds {
  cost = fat.turn_cost(@habitat.effort, reserves)
  fed = next[fat.after(reserves, @habitat.meal(turn), cost)]
  unfed = next[fat.after(reserves, 0, cost)]
  spared(blend(fed, unfed, @luck_in(turn)), threat * habitat.catch_chance(@exposure, reserves))
}

fn blend(fed: Odds, unfed: Odds, luck: PerMille) -> Odds {
  (fed * luck + unfed * (1000 - luck)) / 1000
}

const sure_death = 1000 * sure_catch
type Danger = Int where 0 <= it <= sure_death

fn spared(odds: Odds, danger: Danger) -> Odds { odds * (sure_death - danger) / sure_death }

pub fn Outlook.best_rating(self, turn: Turn, reserves: Fat, next: Row) -> Odds {
  claim every prospect in @prospects {
    prospect.rate(turn, @threat(turn), reserves, next) <= result
  }

  claim any prospect in @prospects { prospect.rate(turn, @threat(turn), reserves, next) == result }

  threat = @threat(turn)
  var best: Odds = 0
  for done, prospect in @prospects {
    invariant best == 0
      or any seen in @prospects[..done] { seen.rate(turn, threat, reserves, next) == best }

    best = max(best, prospect.rate(turn, threat, reserves, next))
  }

  best
}

pub proof fn a_worse_future_never_raises_a_rating(
  prospect: Prospect,
  turn: Turn,
  threat: PerMille,
  reserves: Fat,
  worse: Row,
  better: Row,
) {
  require every later: Fat { worse[later] <= better[later] }
  claim prospect.rate(turn, threat, reserves, worse)
    <= prospect.rate(turn, threat, reserves, better)
}
