// The flock and the field, through one day and night after another. Nothing here knows where
// anything is on the screen.
import random { Rng }
import ./bird { Bird, answers_the_alarm }
import ./clock { Seat, Tick, day_ticks, flock_size, night_ticks, watch_ticks }
import ./experience { alarm_turns }
import ./fat { Fat }
import ./field { Clearings, Field, Refusal, SiteId, handful }
import ./habitat { Exposure, Turn, turns_per_day }
import ./journal { Cause, Journal, Loss, Report }
import ./names
import ./night { Forecast, max_surprise }
import ./spell { Handfuls, Spell, SpellNumber, flock_stream, full_sack, spell_days }

pub const usual_forecast = 12
const newcomers_per_dawn = 4

pub type Event =
  | ate(Seat, Fat)
  | chose(Seat)
  | fled(Seat)
  | retired(Seat)
  | starved(Seat)
  | arrived(Seat, Arrival)
  | dawned(Report)

// A newcomer, the lost bird whose seat it took, and how that one died.
pub data Arrival { name: Text, in_place_of: Text, cause: Cause }

// Seed can't be scattered once a spell has ended.
pub data SpellIsOver {}

// A bird's fat, and what that's measured against.
pub data Bar { fat: Fat, need: Fat }

pub fn Bar.is_gold(self) -> Bool { @fat >= @need }

// With no `spell`, the winter is endless, and has no sack. `last_handful` is the pile that today's
// last one landed on, unless it has been taken back. `names_given` counts every bird so far, to
// choose the next one's name.
pub type Winter {
  pub readonly spell: Spell? = none,
  pub readonly sack: Handfuls? = none,
  pub readonly birds: List<Bird>,
  pub readonly field: Field,
  pub readonly forecast: Forecast = usual_forecast,
  pub readonly tick: Tick = 0,
  pub readonly today: Report = Report { day: 1, flock: flock_size },
  pub readonly journal: Journal = Journal(),
  pub readonly last_handful: SiteId? = none,
  names_given: Size = 0,
  rng: Rng,
}
  claim @birds.size == flock_size
  // A bird's plan and the hawk both go by a place's real distance from cover.
  claim every member in @birds { member.is_true_to(@field) }
  // Each living bird goes to roost at its tick of the round at dusk, and stays there all night.
  claim every seat, member in @birds {
    if member.is_alive() and @tick > day_ticks - flock_size + seat { member.activity == :idle }
  }
  claim @today.chill <= @today.forecast + max_surprise
  // Each bird that began the day is alive, or is one of the day's losses.
  claim @today.losses.size + @living() == @today.flock
  claim every method except [advance, act, pass_watch, break_day, stoop_at] {
    @today.losses == old @today.losses
  }
  // Only seed that lands or is taken back changes the day's handfuls, or which was the last. Only
  // time touches the day's other figures.
  claim every method except [scatter, take_back, break_day] {
    if @today.day == old @today.day {
      @today.handfuls == old @today.handfuls and @last_handful == old @last_handful
    }
  }
  // A handful that can be taken back is one of today's, so no day's count goes below zero.
  claim @today.handfuls >= Int(@last_handful is not none)
  claim every line in @journal.lines { line.handfuls >= 0 }
  claim if @is_over() { @last_handful is none }
  claim every method except [advance, act, fall_night, break_day] {
    (@today.day, @today.flock, @today.forecast, @today.meals)
      == (old @today.day, old @today.flock, old @today.forecast, old @today.meals)
  }
  // Only a dawn touches the journal.
  claim every method except [advance, break_day] { @journal == old @journal }
  // Nothing changes a spell's weather, and its forecast is always that of the day.
  claim every method { @spell == old @spell }
  claim @today.day >= 1
  claim if @spell is some(cold) { @forecast == cold.weather(@today.day).forecast }
  // A spell stops at a dawn, with a line for each of its days. No newcomer makes up for a loss.
  claim if @is_over() {
    @tick == 0 and @today.losses.is_empty() and every member in @birds { member.activity != :busy }
  }
  claim if @spell is not none {
    @journal.lines.size == @today.day - 1 <= spell_days
      and @journal.lines.sum(line => line.losses.size) + @today.flock == flock_size
  }
  claim if @spell is not none {
    @is_over() == (@journal.lines.size == 5 or @journal.lines.last()?.survived == 0)
  }
  // In a spell, the meals in the sack, on the snow and eaten add up to 400.
  claim (@sack is none) == (@spell is none)
  claim if @sack is some(handfuls) {
    eaten = @journal.lines.sum(line => line.meals) + @today.meals
    handfuls * handful + @field.meals() + eaten == 400
  }
  // The journal counts just the handfuls that are out of the sack, which never has more than 20.
  claim if @sack is some(handfuls) {
    handfuls + @journal.lines.sum(line => line.handfuls) + @today.handfuls == 20 and handfuls <= 20
  }
  // The clock and the night's chill are in the hands of `advance` and its helpers alone.
  claim every method except [advance, fall_night, break_day] {
    @tick == old @tick and @today.chill == old @today.chill
  }
  // Seed only goes if it's taken back, or as time passes, when `advance` says that a bird eats it.
  claim every method except [advance, act, take_back] {
    every number: Int {
      @field.stock(:pile(number)) >= (old @field).stock(:pile(number))
    }
  }
  // A bar that's gold at night stays gold until dawn, and that bird sees the dawn.
  claim every method except [act, pass_watch, break_day, fall_night] {
    every seat: Seat {
      if (old self).is_night() and (old self).bar(seat).is_gold() {
        @birds[seat].is_alive()
          and @birds[seat].name == (old @birds[seat]).name
          and (@tick == 0 or @bar(seat).is_gold())
      }
    }
  }
  // Only time and a hawk's alarm can change a bird's fat, whatever methods are added later.
  claim every method except [advance, act, pass_watch, break_day, raise_alarm] {
    every seat: Seat { @birds[seat].reserve == (old @birds[seat]).reserve }
  }

pub fn Winter.new(seed: Int) -> Winter {
  var rng = random.new(seed)
  land = Field(Clearings(edit rng))
  birds = new_flock(usual_forecast, edit rng)
  Winter { birds, field: land, names_given: flock_size, rng }
}

pub fn Winter.of_spell(number: SpellNumber) -> Winter {
  claim result.spell == Spell(number) and result.tick == 0 and result.today.day == 1
  claim result.living() == flock_size and result.sack == 20
  claim result.field.is_as_rich_as(Spell(number).weather(1).clearings)

  cold = Spell(number)
  first = cold.weather(1)
  var rng = random.stream(number, flock_stream)
  birds = new_flock(first.forecast, edit rng)
  Winter {
    spell: cold,
    sack: full_sack,
    birds,
    field: Field(first.clearings),
    forecast: first.forecast,
    rng,
  }
}

fn new_flock(forecast: Forecast, edit rng: Rng) -> List<Bird> {
  var birds = List<Bird>()
  for seat in 0..flock_size { birds.push(newcomer(birds, seat, forecast, edit rng)) }
  birds
}

fn newcomer(flock: [Bird], names_given: Size, forecast: Forecast, edit rng: Rng) -> Bird {
  name = names.next(names_given, flock.map(other => other.name))
  Bird(name, rng.between(14, 40), forecast, edit rng)
}

pub fn Winter.is_night(self) -> Bool { @tick >= day_ticks }

// A spell ends at the dawn after its last night, or at the first with no bird alive.
pub fn Winter.is_over(self) -> Bool {
  @spell is not none and (@today.day > spell_days or @today.flock == 0)
}

pub fn Winter.living(self) -> Int { count_living(@birds) }

fn count_living(flock: [Bird]) -> Int { flock.count(member => member.is_alive()) }

// The day on which a spell lost this bird, and how. Its journal keeps every line, and no other bird
// takes the name.
pub fn Winter.loss_of(self, seat: Seat) -> (Int, Loss)? {
  if @spell is none { return none }
  for report in @journal.lines + [@today] {
    if report.losses.first_where(loss => loss.name == @birds[seat].name) is some(loss) {
      return (report.day, loss)
    }
  }

  none
}

// By day a bird needs its target. By night it needs to outlast the worst that the rest of the night
// could be, going by the forecast at nightfall, so that no bar gives away the real chill.
pub fn Winter.bar(self, seat: Seat) -> Bar {
  // A living bird's bar has its own fat. Any other's is empty, and is never gold.
  claim if @birds[seat].is_alive() {
    result.fat == @birds[seat].fat()
  } else {
    result.fat == 0 and not result.is_gold()
  }

  need = if @is_night() {
    night.need(@today.forecast, night.watches - @watches_passed())
  } else {
    night.target(@forecast)
  }

  // A bird that the hawk took still has its fat, but that won't get it to dawn.
  member = @birds[seat]
  Bar { fat: if member.is_alive() { member.fat() } else { 0 }, need }
}

// Each watch is paid for at its middle tick.
fn Winter.watches_passed(self) -> Int { (@tick - day_ticks + watch_ticks / 2 - 1) / watch_ticks }

// A spell's forecasts aren't the viewer's to change.
pub fn Winter.set_forecast(edit self, forecast: Forecast) {
  claim every seat: Seat {
    if @is_night() { @bar(seat) == (old self).bar(seat) }
  }

  if @spell is none { @forecast = forecast }
}

// What a bird's own tick does to its fat. It may eat the meal of the place that it chose, and pays
// for the turn that it spent there.
spec fn pays_for_its_turn(was: Bird, now: Bird, land_was: Field, land_now: Field) -> Bool {
  if not was.is_alive() or was.activity == :idle { return now.reserve == was.reserve }
  place = was.place()
  has_eaten = was.activity == :busy and land_now.stock(place.site) < land_was.stock(place.site)
  meal = if has_eaten { place.habitat.meal(was.plan.from) } else { 0 }
  now.fat() == fat.after(was.fat(), meal, fat.turn_cost(place.habitat.effort, was.fat()))
}

// What this tick takes from each living bird at its roost.
spec fn Winter.night_charge(self) -> Int {
  is_watch = (@tick - day_ticks) % watch_ticks == watch_ticks / 2
  if is_watch { night.watch_cost(@today.chill) } else { 0 }
}

// Moves on by one tick, and says what happened.
pub fn Winter.advance(edit self) -> List<Event> {
  require not @is_over()
  spec by_day = old @tick < day_ticks
  spec acting = old @tick % flock_size
  spec turn = old @tick / flock_size
  claim @tick == (old @tick + 1) % (day_ticks + night_ticks)
  claim if @spell is none or @tick != 0 { @forecast == old @forecast }

  // By day, one bird acts, and nothing at all happens to the others.
  claim if by_day {
    pays_for_its_turn(old @birds[acting], @birds[acting], old @field, @field)
  }

  claim every seat, was in old @birds {
    if by_day and seat != acting { @birds[seat] == was }
  }

  // By night, the living all pay the same.
  claim every seat, was in old @birds {
    if not by_day and was.is_alive() {
      @birds[seat].fat() == max(was.fat() - old @night_charge(), 0)
        and @birds[seat].activity == was.activity
    }
  }

  // The dead stay as they are, until a newcomer takes the seat at an endless winter's dawn.
  // That's always told, with both of their names and how the bird was lost.
  claim every seat, was in old @birds {
    if not was.is_alive() {
      cause: Cause = if was.activity == :caught { :caught } else { :starved }
      arrival = Arrival { name: @birds[seat].name, in_place_of: was.name, cause }
      @birds[seat] == was or (@tick == 0 and @spell is none and result.has(:arrived(seat, arrival)))
    }
  }

  // Only a hawk catches a bird, so time alone can kill one only by taking all of its fat.
  claim every seat, was in old @birds {
    if was.is_alive() { @birds[seat].activity != :caught }
  }

  // The viewer's seed stays where it is, except for a meal that's eaten by the bird which chose it.
  claim every number: Int {
    pile = SiteId.pile(number)
    eater = old @birds[acting]
    is_chosen =
      by_day and eater.is_alive() and eater.activity == :busy and eater.place().site == pile
    @field.stock(pile) == max((old @field).stock(pile) - Int(is_chosen), 0)
  }

  // A living bird plans at each of its ticks, for the time that's really left and today's forecast,
  // from what it has learned and any hawk that it has seen.
  claim if turn < turns_per_day and @birds[acting].is_alive() {
    @birds[acting].activity == :busy
      and @birds[acting].plan.from == turn
      and @birds[acting].plan.outlook.forecast == @forecast
      and @birds[acting].plan.outlook.prospects == @birds[acting].experience.prospects
      and @birds[acting].plan.outlook.calm_from == old @birds[acting].experience.calm_from
  }

  // The night's chill is settled at nightfall, and the field recovers at dawn.
  claim if @tick == day_ticks {
    @today.forecast == @forecast and (@today.chill - @forecast).abs() <= max_surprise
  }

  claim if @tick > day_ticks { @today.chill == old @today.chill }
  claim if @tick == 0 { @field.is_fresh() }

  // In a spell, both are as its weather has them, whatever has happened so far.
  claim if @spell is some(cold) {
    (if @tick == day_ticks { @today.chill == cold.weather(@today.day).chill })
      and (if @tick == 0 { @field.is_as_rich_as(cold.weather(@today.day).clearings) })
  }

  // The bars measure against the target at nightfall, and each watch takes its worst cost off that.
  claim every seat: Seat {
    worst = night.watch_cost(@today.forecast + max_surprise)
    if @tick > day_ticks {
      @bar(seat).need
        == (old self).bar(seat).need - (if old @night_charge() > 0 { worst } else { 0 })
    } else {
      @bar(seat).need == night.target(@forecast)
    }
  }

  claim if @tick > day_ticks { @today.forecast == old @today.forecast }

  // No alarm outlasts the night.
  claim every seat, was in old @birds {
    if @tick == 0 and was.is_alive() { @birds[seat].experience.calm_from == 0 }
  }

  // A bird that runs out of fat joins the day's losses, and a meal that leaves the snow is counted.
  claim every seat, was in old @birds {
    if was.is_alive() and not @birds[seat].is_alive() {
      @today.losses.has(Loss { name: was.name, cause: :starved, tick: old @tick })
    }
  }

  claim if @tick != 0 {
    every i, loss in old @today.losses { @today.losses.get(i) == loss }
  }

  claim if @tick != 0 {
    @today.meals - old @today.meals == (old @field).meals() - @field.meals()
  }

  // Each dawn writes up the day that has ended, and the next begins with the birds that are there.
  claim if @tick == 0 {
    kept = (old @journal.lines)[Int(old @journal.lines.size == 10)..]
    @journal.lines == kept + [Report { ..old @today, survived: (old self).living() }]
      and @today == Report { day: old @today.day + 1, flock: @living() }
  } else {
    @journal == old @journal and @today.day == old @today.day and @today.flock == old @today.flock
  }

  var events = List<Event>()
  if not @is_night() {
    @act(@tick % flock_size, edit events)
  } else if (@tick - day_ticks) % watch_ticks == watch_ticks / 2 {
    @pass_watch(edit events)
  }

  @tick = (@tick + 1) % (day_ticks + night_ticks)
  if @tick == day_ticks { @fall_night() }
  if @tick == 0 { @break_day(edit events) }
  events
}

fn Winter.act(edit self, seat: Seat, edit events: List<Event>) {
  proved require not @is_over()

  edit member = @birds[seat]
  if not member.is_alive() { return }
  if member.activity is :busy | :hiding {
    meal = member.end_turn(edit @field, edit @rng)
    if meal > 0 { events.push(:ate(seat, meal)) }
    if meal > 0 and member.place().site is :pile(_) { @today.meals += 1 }
  }

  if not member.is_alive() {
    @today.losses.push(Loss { name: member.name, cause: :starved, tick: @tick })
    events.push(:starved(seat))
  } else if Turn.of(@tick / flock_size) is some(turn) {
    member.begin_turn(turn, @forecast, @field, edit @rng)
    events.push(:chose(seat))
  } else {
    events.push(:retired(seat))
  }
}

// The night's chill is settled here, so a later change to the forecast is for tomorrow.
fn Winter.fall_night(edit self) {
  @today.chill = match @spell {
    some(cold) => cold.weather(@today.day).chill
    none => night.draw_chill(@forecast, edit @rng)
  }

  @today.forecast = @forecast
}

fn Winter.pass_watch(edit self, edit events: List<Event>) {
  proved require not @is_over()

  for seat, edit member in @birds {
    if not member.is_alive() { continue }
    member.shiver(@today.chill)
    if not member.is_alive() {
      @today.losses.push(Loss { name: member.name, cause: :starved, tick: @tick })
      events.push(:starved(seat))
    }
  }
}

// Winter's claims don't hold again until the new day's report is begun, so each step before that is
// given just the fields that it needs.
fn Winter.break_day(edit self, edit events: List<Event>) {
  proved require @tick == 0 and not @is_over()
  proved require every member in @birds { member.activity != :busy }

  report = Report { ..@today, survived: @living() }
  @journal.write(report)
  events.push(:dawned(report))

  // The line has counted this handful, and a line never changes.
  @last_handful = none

  day = report.day + 1
  (forecast, clearings) = morning_weather(day, @spell, @forecast, edit @rng)
  @forecast = forecast
  @field.renew(clearings)

  room = if @spell is none { newcomers_per_dawn } else { 0 }
  wake_the_flock(edit @birds, room, forecast, edit @names_given, edit @rng, edit events)
  @today = Report { day, flock: count_living(@birds) }
}

// A spell's weather is settled. The endless winter keeps its forecast, and draws its clearings.
fn morning_weather(
  day: Int,
  current: Spell?,
  forecast: Forecast,
  edit rng: Rng,
) -> (Forecast, Clearings) {
  cold = current else return (forecast, Clearings(edit rng))
  weather = cold.weather(day)
  (weather.forecast, weather.clearings)
}

// The living wake, and up to `room` newcomers take the first seats of the lost.
fn wake_the_flock(
  edit flock: List<Bird>,
  room: Int,
  forecast: Forecast,
  edit names_given: Size,
  edit rng: Rng,
  edit events: List<Event>,
) {
  var seated = 0
  for seat in 0..flock_size {
    match flock[seat].cause_of_death() {
      none => flock[seat].greet_dawn(edit rng)
      some(cause) => if seated < room {
        successor = newcomer(flock, names_given, forecast, edit rng)
        lost = replace(edit flock[seat], successor)
        events.push(:arrived(seat, Arrival {
          name: flock[seat].name,
          in_place_of: lost.name,
          cause,
        }))

        names_given += 1
        seated += 1
      }
    }
  }
}

// ## Seed

// A handful makes a new pile at this exposure, or tops up one that's there.
pub type Landing = new_pile(Exposure) | top_up(SiteId)

// Returns the pile that the handful landed on.
pub fn Winter.scatter(edit self, landing: Landing) -> SiteId {
  claim if succeeds {
    match landing {
      :new_pile(exposure) => @field.sites.get(result)?.exposure == exposure
      :top_up(id) => result == id
    }
  }

  claim if succeeds { @last_handful == result and @can_take_back() }

  if @is_over() { fail SpellIsOver {} }
  if @sack == 0 { fail Refusal.empty_sack }
  pile = match landing {
    :new_pile(exposure) => @field.add_pile(exposure)
    :top_up(id) => {
      @field.top_up(id)
      id
    }
  }

  @today.handfuls += 1
  if edit @sack is some(handfuls) { handfuls -= 1 }
  @last_handful = pile
  pile
}

// What the birds have eaten can't come back, so the pile must still have a whole handful.
pub fn Winter.can_take_back(self) -> Bool {
  claim result == (@last_handful is some(pile) and pile is :pile(_) and @field.stock(pile) >= 20)

  @last_handful is some(pile) and @field.has_a_handful_in(pile)
}

pub fn Winter.take_back(edit self) {
  proved require @can_take_back()

  // Its pile is 20 meals smaller, and nothing happens to any other place, or to any bird.
  claim every id: SiteId {
    if id == old @last_handful {
      @field.stock(id) == (old @field).stock(id) - 20
    } else {
      @field.sites.get(id) == (old @field).sites.get(id)
    }
  }

  claim @birds == old @birds
  claim @today == Report { ..old @today, handfuls: old @today.handfuls - 1 }
  claim if old @sack is some(handfuls) { @sack == handfuls + 1 }
  claim @last_handful is none

  pile = @last_handful.take() else panic("there's a handful to take back")
  @field.take_back(pile)
  @today.handfuls -= 1
  if edit @sack is some(handfuls) { handfuls += 1 }
}

// ## The hawk

pub fn Winter.count_hawk(edit self) { @today.hawks += 1 }

pub fn Winter.raise_alarm(edit self) -> List<Event> {
  claim every seat, was in old @birds {
    if was.is_alive() { answers_the_alarm(was, @birds[seat]) } else { @birds[seat] == was }
  }

  // An alarm kills no bird.
  claim every seat, was in old @birds {
    if was.is_alive() { @birds[seat].is_alive() }
  }

  // Every living bird sees the hawk.
  claim every seat, was in old @birds {
    next_turn = if was.activity == :idle { 0 } else { was.plan.from + 1 }
    if was.is_alive() { @birds[seat].experience.calm_from == next_turn + alarm_turns }
  }

  var events = List<Event>()
  for seat, edit member in @birds {
    invariant every done in 0..seat {
      was = old @birds[done]
      if was.is_alive() { answers_the_alarm(was, @birds[done]) } else { @birds[done] == was }
    }

    if not member.is_alive() { continue }
    if member.see_hawk() { events.push(:fled(seat)) }
  }

  events
}

// Says whether the hawk caught the bird. Its chance is the one that the bird planned with.
pub fn Winter.stoop_at(edit self, seat: Seat) -> Bool {
  claim if result { old @birds[seat].place().exposure > 0 }
  claim if result {
    old @birds[seat].activity == :busy and @birds[seat].activity == :caught
  }

  claim every other: Seat {
    (result and other == seat) or @birds[other] == old @birds[other]
  }

  spec loss = Loss { name: old @birds[seat].name, cause: :caught, tick: old @tick }
  claim @today.losses == if result { old @today.losses + [loss] } else { old @today.losses }

  claim before habitat.catch_chance(exposure, load) {
    exposure == old @birds[seat].place().exposure and load == old @birds[seat].fat()
  }

  edit quarry = @birds[seat]
  chance = habitat.catch_chance(quarry.place().exposure, quarry.fat())
  if quarry.activity != :busy or @rng.below(habitat.sure_catch) >= chance { return false }
  quarry.be_caught()
  @today.losses.push(Loss { name: quarry.name, cause: :caught, tick: @tick })
  true
}
