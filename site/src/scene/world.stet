// The winter as it's seen. This keeps time for the rules, and acts out what they decide.
import random { Rng }
import shading { Vec2, smoothstep, vec2 }
import ../rules/clock { Seat, day_ticks, flock_size, night_ticks }
import ../rules/fat { Fat }
import ../rules/field { Refusal, handful }
import ../rules/journal { Report }
import ../rules/night { Forecast }
import ../rules/spell { SpellNumber }
import ../rules/winter { Arrival, Event, Winter }
import ./figure { Errand, Figure }
import ./ground { Plot, Spot, between }
import ./hawk { Hawk }
import ./lens { Lens }
import ./piles { Destination, PilePlaces }
import ./rings
import ./specks { Speck }

const tick_seconds: F32 = 0.125
const grains_thrown = 30

// One hop through the snow. Its `heat` is 0.0 near cover, and rises to 1.0 in the open at dusk.
pub data Track { from: Vec2, to: Vec2, heat: F32 }

pub type News = caught(name: Text, load: Fat) | escaped(name: Text) | dawned(Report)

// There's a figure for each seat in the flock. `into_tick` runs from 0.0 to 1.0 between one tick of
// the rules and the next. `arrivals` has the newcomers that came at the last dawn.
pub type World {
  pub readonly winter: Winter,
  pub readonly figures: List<Figure>,
  pub readonly tracks: List<Track> = [],
  pub readonly specks: List<Speck> = [],
  pub readonly hawk: Hawk? = none,
  pub readonly time: F64 = 0.0,
  pub readonly arrivals: Map<Seat, Arrival> = Map(),
  pile_places: PilePlaces = PilePlaces(),
  news: List<News> = [],
  until_wild_hawk: F32 = 64,
  into_tick: F32 = 0.0,
  rng: Rng,
}
  // Only time and the hawk's flight reach a bird. Nothing that the viewer does changes one
  // directly.
  claim every method except [step, hunt, pick_quarry, strike, raise_alarm] {
    @winter.birds == old @winter.birds
  }
  // Once a spell is over, neither time nor the viewer changes it.
  claim every pub method {
    if (old @winter).is_over() {
      identical(@winter, old @winter) and identical(@time, old @time)
    }
  }

pub fn World.new(seed: Int) -> World { stage(Winter(seed), seed) }

pub fn World.of_spell(number: SpellNumber) -> World { stage(Winter.of_spell(number), number) }

fn stage(take season: Winter, seed: Int) -> World {
  figures = List.filled_by(flock_size, seat => Figure(ground.perch(seat), season.birds[seat].fat()))
  World { winter: season, figures, rng: random.stream(seed, 1) }
}

pub fn World.step(edit self, seconds: F32) {
  if @winter.is_over() { return }
  @time += seconds
  @into_tick += seconds / tick_seconds
  while @into_tick >= 1 and not @winter.is_over() {
    @into_tick -= 1
    for event in @winter.advance() { @act_out(event) }
  }

  for seat in 0..flock_size { @move_bird(seat, seconds) }
  specks.drift(edit @specks, seconds)
  @hunt(seconds)
}

pub fn World.set_forecast(edit self, forecast: Forecast) { @winter.set_forecast(forecast) }

pub fn World.take_news(edit self) -> List<News> { replace(edit @news, []) }

fn World.move_bird(edit self, seat: Seat, seconds: F32) {
  ended = @figures[seat].step(seconds, @winter.birds[seat].fat(), edit @rng) else return
  if ended.gait == :hopping {
    openness = smoothstep(5, 60, F32(@winter.birds[seat].place().exposure))
    @tracks.push(Track { from: ended.from.place, to: ended.to.place, heat: openness * @phase() })
  }
}

fn World.act_out(edit self, event: Event) {
  match event {
    :chose(seat) => @send(seat, @errand_of(seat))
    :retired(seat) => @send(seat, :sit(ground.perch(seat)))
    :fled(seat) => @flee(seat)
    :starved(seat) => @send(seat, :die)
    :arrived(seat, arrival) => {
      @arrivals[seat] = arrival
      beyond_the_edge = Spot { place: vec2(-8, between(10, 60, edit @rng)), lift: vec2(0, 20) }
      @figures[seat] = Figure(beyond_the_edge, @winter.birds[seat].fat())
    }
    :dawned(report) => {
      @tracks.clear()
      @arrivals.clear()
      @news.push(:dawned(report))
    }
    :ate(seat, meal) => @burst(:crumb, @figures[seat].spot().raised(2), meal / 3)
  }
}

fn World.send(edit self, seat: Seat, errand: Errand) { @figures[seat].send(errand, edit @rng) }

fn World.burst(edit self, kind: specks.Kind, spot: Spot, count: Size) {
  @specks.append(specks.burst(kind, spot, count, edit @rng))
}

fn World.errand_of(self, seat: Seat) -> Errand {
  match @winter.birds[seat].place().site {
    :landmark(mark) if mark.habitat == :hedge => :glean(ground.plot(mark))
    :landmark(mark) if mark.habitat == :clearing => :forage(ground.plot(mark))
    :landmark(_) => :sit(ground.perch(seat))
    :pile(number) => @errand_at(@pile_places.of(:pile(number)), seat)
  }
}

fn World.errand_at(self, pile: Vec2, seat: Seat) -> Errand {
  var taken = List<Vec2>()
  for other, bird in @figures {
    if other != seat and bird.errand is :feed(_, stand) { taken.push(stand) }
  }

  piles = @piles().map(((place, _)) => place)
  :feed(pile, rings.free_place(pile, @figures[seat].spot().place, piles, taken))
}

// This runs from 0.0 at sunrise to 1.0 at nightfall, and on to 2.0 at the next sunrise.
pub fn World.phase(self) -> F32 {
  ticks = F32(@winter.tick) + @into_tick
  if @winter.is_night() { 1 + (ticks - day_ticks) / night_ticks } else { ticks / day_ticks }
}

// ## Seed

// `lens` is that of the picture as the viewer sees it.
pub fn World.scatter(edit self, aim: Vec2, lens: Lens) {
  // A handful all lands, or it's refused and nothing changes, down to the grain in the air.
  claim if succeeds {
    @winter.field.meals() == (old @winter.field).meals() + handful
      and @winter.today.handfuls == old @winter.today.handfuls + 1
      and if (old @winter).sack is some(handfuls) { @winter.sack == handfuls - 1 }
  }

  claim if succeeds { @winter.can_take_back() }

  // An empty sack refuses ahead of the snow's limits, and only an empty one says that it's empty.
  claim (fails Refusal.empty_sack) == ((old @winter).sack == 0 and not (old @winter).is_over())

  claim if fails { identical(self, old self) }

  // A handful that's aimed within a pile's reach never makes a new one.
  spec land = old @winter.field
  claim if any id, _ in land.sites { (old @pile_places).reaches(id, aim, lens, land) } {
    every id, _ in @winter.field.sites { land.sites.has(id) }
  }

  Destination { place, pile } = @pile_places.destination(aim, lens, @winter.field)
  if pile is some(id) {
    @winter.top_up(id)
  } else {
    id = @winter.add_pile(ground.exposure_at(place))
    @pile_places.add(id, place, @winter.field)
  }

  @burst(:grain, Spot { place }.raised(6), grains_thrown)
}

pub fn World.take_back(edit self) {
  // A whole handful comes back, just once, or there's none to take and nothing changes.
  claim if (old @winter).can_take_back() {
    @winter.field.meals() == (old @winter.field).meals() - handful
      and @winter.today.handfuls == old @winter.today.handfuls - 1
      and if (old @winter).sack is some(handfuls) { @winter.sack == handfuls + 1 }
  } else {
    identical(self, old self)
  }

  claim not @winter.can_take_back()

  if not @winter.can_take_back() { return }
  @winter.take_back()

  // While the page is paused, its grain would hang over bare snow.
  specks.recall(edit @specks, :grain, grains_thrown)
}

// A place for a handful that isn't aimed.
pub fn World.anywhere(edit self) -> Vec2 {
  Plot { center: ground.size / 2, reach: ground.size / 3 }.somewhere_inside(edit @rng)
}

// Each pile's place, and how many meals it has left.
pub fn World.piles(self) -> List<(Vec2, Int)> {
  @winter.field.sites
    .filter((id, _) => id is :pile(_))
    .map((id, site) => (@pile_places.of(id), Int(site.stock)))
}

// ## The hawk

pub fn World.can_send_hawk(self) -> Bool {
  @hawk is none and not @winter.is_night() and not @winter.is_over()
}

pub fn World.send_hawk(edit self) {
  if not @can_send_hawk() { return }
  @hawk = Hawk(edit @rng)
  @winter.count_hawk()
  @until_wild_hawk = between(50, 130, edit @rng)
}

fn World.hunt(edit self, seconds: F32) {
  if @can_send_hawk() { @until_wild_hawk -= seconds }
  if @until_wild_hawk <= 0 { @send_hawk() }
  var hunter = @hawk.take() else return
  match hunter.stage {
    :searching => {
      hunter.soar(0, seconds)
      if hunter.seconds > 1.4 { hunter.stage = @pick_quarry(hunter) }
    }
    :stooping(seat) => if hunter.dive(@figures[seat].spot(), seconds) < 20 {
      hunter.stage = @strike(seat)
    }
    :seizing(seat) => if hunter.dive(@figures[seat].spot(), seconds) < 2 {
      @burst(:feather, hunter.spot, 22)
      hunter.stage = :leaving(seat)
    }
    :missing(spot) => if hunter.dive(spot, seconds) == 0 {
      @burst(:powder, spot, 50)
      hunter.stage = :leaving(none)
    }
    :leaving(prey) => {
      hunter.soar(0.4, seconds)
      if prey is some(seat) { @figures[seat].be_carried(hunter.spot) }
    }
  }

  if not hunter.is_gone() { @hawk = hunter }
}

// The hawk likes a bird that's far from cover, and somewhat ahead of it.
fn World.pick_quarry(edit self, hunter: Hawk) -> hawk.Stage {
  ahead = hunter.spot.place + vec2(hunter.heading.x * 50, 0)
  quarry = clock.seats.filter(seat => @winter.birds[seat].is_in_view()).max_by(seat => {
    detour = (@figures[seat].spot().place - ahead).length().to_int_clamped()
    @winter.birds[seat].place().exposure - detour / 2
  })

  if quarry is some(seat) { return :stooping(seat) }
  @raise_alarm()
  :leaving(none)
}

fn World.strike(edit self, seat: Seat) -> hawk.Stage {
  // The hawk gets one throw of the dice, before the alarm has put its quarry out of reach.
  claim Winter.stoop_at.calls.size == 1
  claim before Winter.stoop_at(_, aimed_at) { aimed_at == seat }
  claim before Winter.raise_alarm(_) { Winter.stoop_at called }

  is_caught = @winter.stoop_at(seat)
  @raise_alarm()
  quarry = @winter.birds[seat]
  if not is_caught {
    if quarry.is_alive() { @news.push(:escaped(quarry.name)) }
    if quarry.is_risking_the_hawk() { @figures[seat].dodge() }
    return :missing(Spot { place: @figures[seat].spot().place })
  }

  @news.push(:caught(quarry.name, quarry.fat()))

  // It makes a last dash for a hedge, but not for the spruce, where no bird is ever taken.
  cover = ground.cover_near(@figures[seat].spot().place)
  if cover != ground.plot(:spruce).center { @flee(seat) }
  :seizing(seat)
}

fn World.raise_alarm(edit self) {
  for event in @winter.raise_alarm() { @act_out(event) }
}

fn World.flee(edit self, seat: Seat) {
  cover = ground.cover_near(@figures[seat].spot().place)
  sideways = between(-4, 4, edit @rng)
  height = between(0.5, 4, edit @rng)
  @send(seat, :sit(Spot { place: cover, lift: vec2(sideways, height) }))
}
