// The winter as it's seen. This keeps time for the rules, and acts out what they decide.
import ../rules/clock { day_ticks, night_ticks }
import ../rules/winter { Winter }

const tick_seconds: F32 = 0.125

// `into_tick` runs from 0.0 to 1.0 between one tick of the rules and the next.
pub type World { pub readonly winter: Winter, pub readonly time: F64 = 0.0, into_tick: F32 = 0.0 }

pub fn World.new(seed: Int) -> World { World { winter: Winter(seed) } }

pub fn World.step(edit self, seconds: F32) {
  @time += seconds
  @into_tick += seconds / tick_seconds
  while @into_tick >= 1 {
    @into_tick -= 1
    _ = @winter.advance()
  }
}

// This runs from 0.0 at sunrise to 1.0 at nightfall, and on to 2.0 at the next sunrise.
pub fn World.phase(self) -> F32 {
  ticks = F32(@winter.tick) + @into_tick
  if @winter.is_night() { 1 + (ticks - day_ticks) / night_ticks } else { ticks / day_ticks }
}
