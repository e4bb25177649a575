// The winter as it's seen. This keeps time for the rules, and acts out what they decide.
import random { Rng }
import shading { Vec2, smoothstep, vec2 }
import ../rules/clock { Seat, day_ticks, flock_size, night_ticks }
import ../rules/winter { Event, Winter }
import ./figure { Errand, Figure }
import ./ground { Spot, between }

const tick_seconds: F32 = 0.125

// One hop through the snow. Its `heat` is 0.0 near cover, and rises to 1.0 in the open at dusk.
pub data Track { from: Vec2, to: Vec2, heat: F32 }

// There's a figure for each seat in the flock. `into_tick` runs from 0.0 to 1.0 between one tick of
// the rules and the next.
pub type World {
  pub readonly winter: Winter,
  pub readonly figures: List<Figure>,
  pub readonly tracks: List<Track> = [],
  pub readonly time: F64 = 0.0,
  into_tick: F32 = 0.0,
  rng: Rng,
}

pub fn World.new(seed: Int) -> World {
  season = Winter(seed)
  figures = List.filled_by(flock_size, seat => Figure(ground.perch(seat), season.birds[seat].fat()))
  World { winter: season, figures, rng: random.stream(seed, 1) }
}

pub fn World.step(edit self, seconds: F32) {
  @time += seconds
  @into_tick += seconds / tick_seconds
  while @into_tick >= 1 {
    @into_tick -= 1
    for event in @winter.advance() { @act_out(event) }
  }

  for seat in 0..flock_size { @move_bird(seat, seconds) }
}

fn World.move_bird(edit self, seat: Seat, seconds: F32) {
  ended = @figures[seat].step(seconds, @winter.birds[seat].fat(), edit @rng) else return
  if ended.gait == :hopping {
    openness = smoothstep(5, 60, F32(@winter.birds[seat].place().exposure))
    @tracks.push(Track { from: ended.from.place, to: ended.to.place, heat: openness * @phase() })
  }
}

fn World.act_out(edit self, event: Event) {
  match event {
    :chose(seat) => @send(seat, @errand_of(seat))
    :retired(seat) => @send(seat, :sit(ground.perch(seat)))
    :starved(seat) => @send(seat, :die)
    :arrived(seat) => {
      beyond_the_edge = Spot { place: vec2(-8, between(10, 60, edit @rng)), lift: vec2(0, 20) }
      @figures[seat] = Figure(beyond_the_edge, @winter.birds[seat].fat())
    }
    :dawned(_) => @tracks.clear()
    :ate(_, _) => {}
  }
}

fn World.send(edit self, seat: Seat, errand: Errand) { @figures[seat].send(errand, edit @rng) }

fn World.errand_of(self, seat: Seat) -> Errand {
  match @winter.birds[seat].place().site {
    :landmark(mark) if mark.habitat == :hedge => :glean(ground.plot(mark))
    :landmark(mark) if mark.habitat == :clearing => :forage(ground.plot(mark))
    else => :sit(ground.perch(seat))
  }
}

// This runs from 0.0 at sunrise to 1.0 at nightfall, and on to 2.0 at the next sunrise.
pub fn World.phase(self) -> F32 {
  ticks = F32(@winter.tick) + @into_tick
  if @winter.is_night() { 1 + (ticks - day_ticks) / night_ticks } else { ticks / day_ticks }
}
