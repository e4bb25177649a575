// The winter as it's seen. This keeps time for the rules, and acts out what they decide.
import random { Rng }
import shading { Vec2, smoothstep, vec2 }
import ../rules/clock { Seat, day_ticks, flock_size, night_ticks }
import ../rules/field { SiteId }
import ../rules/winter { Event, Winter }
import ./figure { Errand, Figure }
import ./ground { Plot, Spot, between }
import ./specks { Speck }

const tick_seconds: F32 = 0.125
const pile_reach: Vec2 = vec2(6, 3)

// One hop through the snow. Its `heat` is 0.0 near cover, and rises to 1.0 in the open at dusk.
pub data Track { from: Vec2, to: Vec2, heat: F32 }

// There's a figure for each seat in the flock. `into_tick` runs from 0.0 to 1.0 between one tick of
// the rules and the next.
pub type World {
  pub readonly winter: Winter,
  pub readonly figures: List<Figure>,
  pub readonly tracks: List<Track> = [],
  pub readonly specks: List<Speck> = [],
  pub readonly time: F64 = 0.0,
  pile_places: Map<SiteId, Vec2> = Map(),
  into_tick: F32 = 0.0,
  rng: Rng,
}

pub fn World.new(seed: Int) -> World {
  season = Winter(seed)
  figures = List.filled_by(flock_size, seat => Figure(ground.perch(seat), season.birds[seat].fat()))
  World { winter: season, figures, rng: random.stream(seed, 1) }
}

pub fn World.step(edit self, seconds: F32) {
  @time += seconds
  @into_tick += seconds / tick_seconds
  while @into_tick >= 1 {
    @into_tick -= 1
    for event in @winter.advance() { @act_out(event) }
  }

  for seat in 0..flock_size { @move_bird(seat, seconds) }
  specks.drift(edit @specks, seconds)
}

fn World.move_bird(edit self, seat: Seat, seconds: F32) {
  ended = @figures[seat].step(seconds, @winter.birds[seat].fat(), edit @rng) else return
  if ended.gait == :hopping {
    openness = smoothstep(5, 60, F32(@winter.birds[seat].place().exposure))
    @tracks.push(Track { from: ended.from.place, to: ended.to.place, heat: openness * @phase() })
  }
}

fn World.act_out(edit self, event: Event) {
  match event {
    :chose(seat) => @send(seat, @errand_of(seat))
    :retired(seat) => @send(seat, :sit(ground.perch(seat)))
    :starved(seat) => @send(seat, :die)
    :arrived(seat) => {
      beyond_the_edge = Spot { place: vec2(-8, between(10, 60, edit @rng)), lift: vec2(0, 20) }
      @figures[seat] = Figure(beyond_the_edge, @winter.birds[seat].fat())
    }
    :dawned(_) => @tracks.clear()
    :ate(seat, meal) => @burst(:crumb, @figures[seat].spot().raised(2), meal / 3)
  }
}

fn World.send(edit self, seat: Seat, errand: Errand) { @figures[seat].send(errand, edit @rng) }

fn World.burst(edit self, kind: specks.Kind, spot: Spot, count: Size) {
  @specks.append(specks.burst(kind, spot, count, edit @rng))
}

fn World.errand_of(self, seat: Seat) -> Errand {
  match @winter.birds[seat].place().site {
    :landmark(mark) if mark.habitat == :hedge => :glean(ground.plot(mark))
    :landmark(mark) if mark.habitat == :clearing => :forage(ground.plot(mark))
    :landmark(_) => :sit(ground.perch(seat))
    :pile(number) => :forage(Plot { center: @place_of_pile(:pile(number)), reach: pile_reach })
  }
}

// This runs from 0.0 at sunrise to 1.0 at nightfall, and on to 2.0 at the next sunrise.
pub fn World.phase(self) -> F32 {
  ticks = F32(@winter.tick) + @into_tick
  if @winter.is_night() { 1 + (ticks - day_ticks) / night_ticks } else { ticks / day_ticks }
}

// ## Seed

// Seed that's thrown at the sky or past an edge lands as near as it can.
pub fn World.scatter(edit self, aim: Vec2) {
  place = aim.max(pile_reach * 1.5).min(ground.size - pile_reach * 1.5)
  @burst(:grain, Spot { place }.raised(6), 30)
  @pile_places.retain((id, _) => @winter.field.sites.has(id))
  for id, other in @pile_places {
    if (other - place).length() < pile_reach.y {
      @winter.field.top_up(id)
      return
    }
  }

  @pile_places[@winter.field.add_pile(ground.exposure_at(place))] = place
}

pub fn World.scatter_anywhere(edit self) {
  @scatter(Plot { center: ground.size / 2, reach: ground.size / 3 }.somewhere_inside(edit @rng))
}

// Each pile's place, and how many meals it has left.
pub fn World.piles(self) -> List<(Vec2, Int)> {
  @winter.field.sites
    .filter((id, _) => id is :pile(_))
    .map((id, site) => (@place_of_pile(id), Int(site.stock)))
}

fn World.place_of_pile(self, id: SiteId) -> Vec2 {
  @pile_places.get(id) else panic("every pile is put somewhere when it's scattered")
}
