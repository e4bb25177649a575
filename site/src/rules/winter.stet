// The flock and the field, through one day and night after another. Nothing here knows where
// anything is on the screen. This file has the state and the rules that always hold, and its parts
// have what changes it.
import random { Rng }
import ./bird { Bird, answers_the_alarm }
import ./clock { Seat, Tick, day_ticks, flock_size, night_ticks, watch_ticks }
import ./experience { alarm_turns }
import ./fat { Fat }
import ./field { Clearings, Field, Refusal, SiteId, handful }
import ./habitat { Exposure, Turn, turns_per_day }
import ./journal { Cause, Journal, Loss, Report }
import ./names
import ./night { Forecast, max_surprise }
import ./spell { Handfuls, Spell, SpellNumber, flock_stream, full_sack, spell_days }

part winter/tick, winter/dawn, winter/seed, winter/hawk, winter/bars

pub const usual_forecast = 12

pub type Event =
  | ate(Seat, Fat)
  | chose(Seat)
  | fled(Seat)
  | retired(Seat)
  | starved(Seat)
  | arrived(Seat, Arrival)
  | dawned(Report)

// A newcomer, the lost bird whose seat it took, and how that one died.
pub data Arrival { name: Text, in_place_of: Text, cause: Cause }

// With no `spell`, the winter is endless, and has no sack. `last_handful` is the pile that today's
// last one landed on, unless it has been taken back. `names_given` counts every bird so far, to
// choose the next one's name.
pub type Winter {
  pub readonly spell: Spell? = none,
  pub readonly sack: Handfuls? = none,
  pub readonly birds: List<Bird>,
  pub readonly field: Field,
  pub readonly forecast: Forecast = usual_forecast,
  pub readonly tick: Tick = 0,
  pub readonly today: Report = Report { day: 1, flock: flock_size },
  pub readonly journal: Journal = Journal(),
  pub readonly last_handful: SiteId? = none,
  names_given: Size = 0,
  rng: Rng,
}
  // ## The birds
  claim @birds.size == flock_size
  // A bird's plan and the hawk both go by a place's real distance from cover.
  claim every member in @birds { member.is_true_to(@field) }
  // Only time and a hawk's alarm can change a bird's fat, whatever methods are added later.
  claim every method except [advance, act, pass_watch, break_day, raise_alarm] {
    every seat: Seat { @birds[seat].reserve == (old @birds[seat]).reserve }
  }

  // ## The clock and the night

  claim @today.day >= 1
  // The clock and the night's chill are in the hands of `advance` and its helpers alone.
  claim every method except [advance, fall_night, break_day] {
    @tick == old @tick and @today.chill == old @today.chill
  }
  claim @today.chill <= @today.forecast + max_surprise
  // Each living bird goes to roost at its tick of the round at dusk, and stays there all night.
  claim every seat, member in @birds {
    if member.is_alive() and @tick > day_ticks - flock_size + seat { member.activity == :idle }
  }
  // A bar that's gold at night stays gold until dawn, and that bird sees the dawn.
  claim every method except [act, pass_watch, break_day, fall_night] {
    every seat: Seat {
      if (old self).is_night() and (old self).bar(seat).is_gold() {
        @birds[seat].is_alive()
          and @birds[seat].name == (old @birds[seat]).name
          and (@tick == 0 or @bar(seat).is_gold())
      }
    }
  }

  // ## The day's report and the journal

  // Each bird that began the day is alive, or is one of the day's losses.
  claim @today.losses.size + @living() == @today.flock
  claim every method except [advance, act, pass_watch, break_day, stoop_at] {
    @today.losses == old @today.losses
  }
  // Only time touches the day's other figures.
  claim every method except [advance, act, fall_night, break_day] {
    (@today.day, @today.flock, @today.forecast, @today.meals)
      == (old @today.day, old @today.flock, old @today.forecast, old @today.meals)
  }
  // Only a dawn touches the journal.
  claim every method except [advance, break_day] { @journal == old @journal }

  // ## A spell

  // Nothing changes a spell's weather, and its forecast is always that of the day.
  claim every method { @spell == old @spell }
  claim if @spell is some(cold) { @forecast == cold.weather(@today.day).forecast }
  // A spell stops at a dawn, with a line for each of its days. No newcomer makes up for a loss.
  claim if @is_over() {
    @tick == 0 and @today.losses.is_empty() and every member in @birds { member.activity != :busy }
  }
  claim if @spell is not none {
    @journal.lines.size == @today.day - 1 <= spell_days
      and @journal.lines.sum(line => line.losses.size) + @today.flock == flock_size
  }
  claim if @spell is not none {
    @is_over() == (@journal.lines.size == 5 or @journal.lines.last()?.survived == 0)
  }

  // ## Seed

  // Seed only goes if it's taken back, or as time passes, when `advance` says that a bird eats it.
  claim every method except [advance, act, take_back] {
    every number: Int {
      @field.stock(:pile(number)) >= (old @field).stock(:pile(number))
    }
  }
  // Only seed that lands or is taken back changes the day's handfuls, or which was the last.
  claim every method except [scatter, take_back, break_day] {
    if @today.day == old @today.day {
      @today.handfuls == old @today.handfuls and @last_handful == old @last_handful
    }
  }
  // A handful that can be taken back is one of today's, so no day's count goes below zero.
  claim @today.handfuls >= Int(@last_handful is not none)
  claim every line in @journal.lines { line.handfuls >= 0 }
  claim if @is_over() { @last_handful is none }
  // In a spell, the meals in the sack, on the snow and eaten add up to 400.
  claim (@sack is none) == (@spell is none)
  claim if @sack is some(handfuls) {
    eaten = @journal.lines.sum(line => line.meals) + @today.meals
    handfuls * handful + @field.meals() + eaten == 400
  }
  // The journal counts just the handfuls that are out of the sack, which never has more than 20.
  claim if @sack is some(handfuls) {
    handfuls + @journal.lines.sum(line => line.handfuls) + @today.handfuls == 20 and handfuls <= 20
  }

pub fn Winter.new(seed: Int) -> Winter {
  var rng = random.new(seed)
  land = Field(Clearings(edit rng))
  birds = new_flock(usual_forecast, edit rng)
  Winter { birds, field: land, names_given: flock_size, rng }
}

pub fn Winter.of_spell(number: SpellNumber) -> Winter {
  claim result.spell == Spell(number) and result.tick == 0 and result.today.day == 1
  claim result.living() == flock_size and result.sack == 20
  claim result.field.is_as_rich_as(Spell(number).weather(1).clearings)

  cold = Spell(number)
  first = cold.weather(1)
  var rng = random.stream(number, flock_stream)
  birds = new_flock(first.forecast, edit rng)
  Winter {
    spell: cold,
    sack: full_sack,
    birds,
    field: Field(first.clearings),
    forecast: first.forecast,
    rng,
  }
}

fn new_flock(forecast: Forecast, edit rng: Rng) -> List<Bird> {
  var birds = List<Bird>()
  for seat in 0..flock_size { birds.push(newcomer(birds, seat, forecast, edit rng)) }
  birds
}

fn newcomer(flock: [Bird], names_given: Size, forecast: Forecast, edit rng: Rng) -> Bird {
  name = names.next(names_given, flock.map(other => other.name))
  Bird(name, rng.between(14, 40), forecast, edit rng)
}

pub fn Winter.is_night(self) -> Bool { @tick >= day_ticks }

// A spell ends at the dawn after its last night, or at the first with no bird alive.
pub fn Winter.is_over(self) -> Bool {
  @spell is not none and (@today.day > spell_days or @today.flock == 0)
}

pub fn Winter.living(self) -> Int { count_living(@birds) }

fn count_living(flock: [Bird]) -> Int { flock.count(member => member.is_alive()) }

// A spell's forecasts aren't the viewer's to change.
pub fn Winter.set_forecast(edit self, forecast: Forecast) {
  claim every seat: Seat {
    if @is_night() { @bar(seat) == (old self).bar(seat) }
  }

  if @spell is none { @forecast = forecast }
}

// The day on which a spell lost this bird, and how. Its journal keeps every line, and no other bird
// takes the name.
pub fn Winter.loss_of(self, seat: Seat) -> (Int, Loss)? {
  if @spell is none { return none }
  for report in @journal.lines + [@today] {
    if report.losses.first_where(loss => loss.name == @birds[seat].name) is some(loss) {
      return (report.day, loss)
    }
  }

  none
}
