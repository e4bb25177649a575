// The winter as it's seen. This file keeps time for the rules, and its parts do the rest.
import random { Rng }
import shading { Vec2, smoothstep, vec2 }
import ../rules/clock { Seat, day_ticks, flock_size, night_ticks }
import ../rules/fat { Fat }
import ../rules/field { Refusal, handful }
import ../rules/journal { Report }
import ../rules/night { Forecast }
import ../rules/spell { SpellNumber }
import ../rules/winter { Arrival, Event, Winter }
import ./figure { Errand, Figure }
import ./ground { Cover, Plot, Spot, between }
import ./hawk { Hawk }
import ./lens { Lens }
import ./piles { Destination, PilePlaces }
import ./rings
import ./specks { Speck }
import ./spruce

part world/acting, world/seed, world/hunt

const tick_seconds: F32 = 0.125

// One hop through the snow. Its `heat` is 0.0 near cover, and rises to 1.0 in the open at dusk.
pub data Track { from: Vec2, to: Vec2, heat: F32 }

pub type News = caught(name: Text, load: Fat) | escaped(name: Text) | dawned(Report)

// There's a figure for each seat in the flock. `into_tick` runs from 0.0 to 1.0 between one tick of
// the rules and the next. `arrivals` has the newcomers that came at the last dawn, by seat.
pub type World {
  pub readonly winter: Winter,
  pub readonly figures: List<Figure>,
  pub readonly tracks: List<Track> = [],
  pub readonly specks: List<Speck> = [],
  pub readonly hawk: Hawk? = none,
  pub readonly time: F64 = 0.0,
  pub readonly arrivals: Map<Seat, Arrival> = Map(),
  pile_places: PilePlaces = PilePlaces(),
  news: List<News> = [],
  until_wild_hawk: F32 = 64,
  into_tick: F32 = 0.0,
  rng: Rng,
}
  // Only time and the hawk's flight reach a bird. Nothing that the viewer does changes one
  // directly.
  claim every method except [step, hunt, pick_quarry, strike, raise_alarm] {
    @winter.birds == old @winter.birds
  }
  // Once a spell is over, neither time nor the viewer changes it.
  claim every pub method {
    if (old @winter).is_over() {
      identical(@winter, old @winter) and identical(@time, old @time)
    }
  }

pub fn World.new(seed: Int) -> World { stage(Winter(seed), seed) }

pub fn World.of_spell(number: SpellNumber) -> World { stage(Winter.of_spell(number), number) }

fn stage(take season: Winter, seed: Int) -> World {
  figures = List.filled_by(flock_size, seat => Figure(ground.perch(seat), season.birds[seat].fat()))
  World { winter: season, figures, rng: random.stream(seed, 1) }
}

pub fn World.step(edit self, seconds: F32) {
  if @winter.is_over() { return }
  @time += seconds
  @into_tick += seconds / tick_seconds
  while @into_tick >= 1 and not @winter.is_over() {
    @into_tick -= 1
    for event in @winter.advance() { @act_out(event) }
  }

  for seat in 0..flock_size { @move_bird(seat, seconds) }
  specks.drift(edit @specks, seconds)
  @hunt(seconds)
}

// This runs from 0.0 at sunrise to 1.0 at nightfall, and on to 2.0 at the next sunrise.
pub fn World.phase(self) -> F32 {
  ticks = F32(@winter.tick) + @into_tick
  if @winter.is_night() { 1 + (ticks - day_ticks) / night_ticks } else { ticks / day_ticks }
}

pub fn World.set_forecast(edit self, forecast: Forecast) { @winter.set_forecast(forecast) }

pub fn World.take_news(edit self) -> List<News> { replace(edit @news, []) }
