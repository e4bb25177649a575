// What a night costs, and how fat a bird wants to be when it begins.
import random { Rng }
import ./fat { Fat }

pub const coldest_forecast = 30

// A night may turn out this many degrees colder or milder than its forecast.
pub const max_surprise = 4

// A night is paid for in this many equal parts.
pub const watches = 4

// Odds are whole numbers, so that comparing them is exact. This many stands for a certainty.
pub const certain = 1_000_000_000

pub type Odds = Int where 0 <= it <= certain

// Both of these are in degrees below zero.
pub type Forecast = Int where 0 <= it <= coldest_forecast
pub type Chill = Int where -max_surprise <= it <= coldest_forecast + max_surprise

// The surprise is the difference between two of these, so small ones are the most common.
pub type Die = Int where 0 <= it <= max_surprise
const faces = max_surprise + 1

pub fn actual_chill(forecast: Forecast, colder: Die, milder: Die) -> Chill {
  forecast + colder - milder
}

pub fn draw_chill(forecast: Forecast, edit rng: Rng) -> Chill {
  (colder, milder) = (rng.between(0, max_surprise), rng.between(0, max_surprise))
  actual_chill(forecast, colder, milder)
}

pub fn watch_cost(chill: Chill) -> u16 { u16(18 + chill) }

pub fn cost(chill: Chill) -> Fat { watches * Int(watch_cost(chill)) }

// The odds that a bird which roosts with this much fat still has some at dawn.
pub fn dawn_odds(reserves: Fat, forecast: Forecast) -> Odds {
  var throws = 0
  for surprise in -max_surprise..=max_surprise {
    if reserves > cost(forecast + surprise) { throws += faces - surprise.abs() }
  }

  throws * (certain / (faces * faces))
}

// A bird's target is the least fat at dusk that makes it sure of seeing dawn.
pub fn target(forecast: Forecast) -> Fat {
  claim every reserves: Fat {
    (dawn_odds(reserves, forecast) == certain) == (reserves >= result)
  }

  cost(forecast + max_surprise) + 1
}

// The least fat that's sure to outlast this many more watches.
pub fn need(forecast: Forecast, watches_left: Size) -> Fat {
  require watches_left <= watches

  watches_left * watch_cost(forecast + max_surprise) + 1
}

pub proof fn colder_raises_the_target(milder: Forecast, colder: Forecast) {
  claim if milder < colder { target(milder) < target(colder) }
}

pub proof fn the_target_outlasts_any_night(forecast: Forecast, colder: Die, milder: Die) {
  claim target(forecast) > watches * watch_cost(actual_chill(forecast, colder, milder))
}
