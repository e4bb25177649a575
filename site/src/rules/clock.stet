// The time of day, in ticks. One bird acts at each tick, so the flock never moves all at once.
import ./habitat { turns_per_day }
import ./night

pub const flock_size = 24

// Each bird has a seat in the flock, which says at which tick of a turn it acts.
pub type Seat = Int where 0 <= it < flock_size
pub const seats: List<Seat> = List.filled_by(flock_size, seat => seat)

// In the extra round at dusk, each bird ends its last turn and goes to roost.
pub const day_ticks = (turns_per_day + 1) * flock_size
pub const watch_ticks = 36
pub const night_ticks = night.watches * watch_ticks

pub type Tick = Int where 0 <= it < day_ticks + night_ticks

// The hour and the quarter. The night is sixteen hours long, and passes quickly.
pub fn label(tick: Tick) -> Text {
  quarters = if tick < day_ticks {
    tick / flock_size
  } else {
    33 + (tick - day_ticks) * 63 / night_ticks
  }

  "{((8 + quarters / 4) % 24).zero_pad(2)}:{(quarters % 4 * 15).zero_pad(2)}"
}

expect [label(0), label(125), label(791), label(935)] == ["08:00", "09:15", "16:00", "07:45"]
