// The flock and the field, through one day and night after another. Nothing here knows where
// anything is on the screen.
import random { Rng }
import ./bird { Bird }
import ./clock { Seat, Tick, day_ticks, flock_size, night_ticks, watch_ticks }
import ./fat { Fat }
import ./field { Field }
import ./habitat { Turn }
import ./names
import ./night { Chill, Forecast, max_surprise }

pub const usual_forecast = 12
const newcomers_per_dawn = 4

// What happened in one day and the night after it.
pub data Report { day: Int, chill: Chill = 0, caught: Int = 0, starved: Int = 0, survived: Int = 0 }

pub type Event =
  | ate(Seat, Fat)
  | chose(Seat)
  | fled(Seat)
  | retired(Seat)
  | starved(Seat)
  | arrived(Seat)
  | dawned(Report)

pub type Winter {
  pub readonly birds: List<Bird>,
  pub field: Field,
  pub forecast: Forecast = usual_forecast,
  pub readonly tick: Tick = 0,
  pub readonly today: Report = Report { day: 1 },
  arrivals: Size = 0,
  rng: Rng,
}

pub fn Winter.new(seed: Int) -> Winter {
  var rng = random.new(seed)
  land = Field(edit rng)
  var winter = Winter { birds: [], field: land, rng }
  for _ in 0..flock_size {
    newcomer = winter.newcomer()
    winter.birds.push(newcomer)
  }

  winter
}

fn Winter.newcomer(edit self) -> Bird {
  name = names.next(@arrivals, @birds.map(other => other.name))
  @arrivals += 1
  Bird(name, @rng.between(14, 40), @forecast, edit @rng)
}

pub fn Winter.is_night(self) -> Bool { @tick >= day_ticks }

pub fn Winter.living(self) -> Int { @birds.count(member => member.is_alive()) }

// Moves on by one tick, and says what happened.
pub fn Winter.advance(edit self) -> List<Event> {
  var events = List<Event>()
  if not @is_night() {
    @act(@tick % flock_size, edit events)
  } else if (@tick - day_ticks) % watch_ticks == watch_ticks / 2 {
    @pass_watch(edit events)
  }

  @count_the_starved(events)
  @tick = (@tick + 1) % (day_ticks + night_ticks)
  if @tick == day_ticks { @fall_night() }
  if @tick == 0 { @break_day(edit events) }
  events
}

fn Winter.count_the_starved(edit self, events: [Event]) {
  @today.starved += events.count(event => event is :starved(_))
}

fn Winter.act(edit self, seat: Seat, edit events: List<Event>) {
  edit member = @birds[seat]
  if not member.is_alive() { return }
  if member.activity is :busy | :hiding {
    meal = member.end_turn(edit @field, edit @rng)
    if meal > 0 { events.push(:ate(seat, meal)) }
  }

  if not member.is_alive() {
    events.push(:starved(seat))
  } else if Turn.of(@tick / flock_size) is some(turn) {
    member.begin_turn(turn, @forecast, @field, edit @rng)
    events.push(:chose(seat))
  } else {
    events.push(:retired(seat))
  }
}

// The night's chill is settled here, so a later change to the forecast is for tomorrow.
fn Winter.fall_night(edit self) {
  (colder, milder) = (@rng.between(0, max_surprise), @rng.between(0, max_surprise))
  @today.chill = night.actual_chill(@forecast, colder, milder)
}

fn Winter.pass_watch(edit self, edit events: List<Event>) {
  for seat, edit member in @birds {
    if not member.is_alive() { continue }
    member.shiver(@today.chill)
    if not member.is_alive() { events.push(:starved(seat)) }
  }
}

fn Winter.break_day(edit self, edit events: List<Event>) {
  events.push(:dawned(Report { ..@today, survived: @living() }))
  @today = Report { day: @today.day + 1 }
  @field.renew(edit @rng)

  var room = newcomers_per_dawn
  for seat in 0..flock_size {
    if @birds[seat].is_alive() {
      @birds[seat].greet_dawn(edit @rng)
    } else if room > 0 {
      room -= 1
      @birds[seat] = @newcomer()
      events.push(:arrived(seat))
    }
  }
}

// ## The hawk

pub fn Winter.raise_alarm(edit self) -> List<Event> {
  var events = List<Event>()
  for seat, edit member in @birds {
    if not member.is_alive() { continue }
    if member.is_in_the_open() { events.push(:fled(seat)) }
    member.see_hawk()
    if not member.is_alive() { events.push(:starved(seat)) }
  }

  @count_the_starved(events)
  events
}

// Says whether the hawk caught the bird. Its chance is the one that the bird planned with.
pub fn Winter.stoop_at(edit self, seat: Seat) -> Bool {
  claim if result { old @birds[seat].place().exposure > 0 }

  edit quarry = @birds[seat]
  chance = habitat.catch_chance(quarry.place().exposure, quarry.fat())
  if quarry.activity != :busy or @rng.below(habitat.sure_catch) >= chance { return false }
  quarry.be_caught()
  @today.caught += 1
  true
}
