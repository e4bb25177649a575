// A cold spell's weather, which its number settles before the first bird has moved.
import random
import ./field { Clearings }
import ./night { Chill, Forecast, coldest_forecast, max_surprise }

pub const spell_days = 5

// How many handfuls a spell gives the viewer.
pub const full_sack = 20
pub type Handfuls = Int where 0 <= it <= full_sack

// A bitter night is forecast at least this cold, and a mild one at most.
const bitter = 26
const mild = 14

pub type SpellNumber = Int where it >= 1

// One day's forecast, what its night will really be, and how rich its clearings are at sunrise.
pub data Weather { forecast: Forecast, chill: Chill, clearings: Clearings }

pub type Spell { pub readonly number: SpellNumber, pub readonly days: List<Weather> }
  claim @days.size == spell_days
  claim every day in @days { (day.chill - day.forecast).abs() <= max_surprise }

// Each use of a spell's number has its own stream, so that none disturbs another. The scene has 1.
const weather_stream = 2
const forecast_stream = 3
pub const flock_stream = 4

pub fn Spell.new(number: SpellNumber) -> Spell {
  claim result.number == number
  claim every i, day in result.days { day.forecast == forecasts(number)[i] }

  var rng = random.stream(number, weather_stream), days = List<Weather>()
  for forecast in forecasts(number) {
    chill = night.draw_chill(forecast, edit rng)
    days.push(Weather { forecast, chill, clearings: Clearings(edit rng) })
  }

  Spell { number, days }
}

// The dawn that ends a spell is no new day, so it keeps the last one's weather.
pub fn Spell.weather(self, day: Int) -> Weather {
  require day >= 1

  @days[min(day, spell_days) - 1]
}

// Two nights are bitter and two are mild. The fifth is between, and is even in one spell and odd in
// the next, so that no spell repeats the one before.
fn forecasts(number: SpellNumber) -> List<Forecast> {
  claim result.size == spell_days
  claim result.count(chill => chill >= 26) == 2 and result.count(chill => chill <= 14) == 2
  claim result.count(chill => mild < chill < bitter and chill % 2 == 0) == number % 2

  if number == 1 { return [12, 20, 30, 10, 28] }
  var rng = random.stream(number, forecast_stream)
  var five: List<Forecast> = [
    rng.between(bitter, coldest_forecast),
    rng.between(bitter, coldest_forecast),
    rng.between(0, mild),
    rng.between(0, mild),
    mild + 1 + 2 * rng.between(0, 4) + number % 2,
  ]

  rng.shuffle(edit five)
  five
}

pub proof fn no_spell_repeats_the_one_before(earlier: SpellNumber, later: SpellNumber) {
  claim if later == earlier + 1 { forecasts(later) != forecasts(earlier) }
}
