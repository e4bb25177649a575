// The kinds of place where a bird can spend a turn, and what each gives and risks.
import ./fat { Fat }

// A turn is a quarter of an hour, and the sun is up from eight until four.
pub const turns_per_day = 32

pub type Turn = Int where 0 <= it < turns_per_day
pub type PerMille = Int where 0 <= it <= 1000

// How far a place is from cover. At 0 no hawk can reach it, and 100 is the middle of a field.
pub type Exposure = Int where 0 <= it <= 100

pub table Habitat | effort: u8 {
  roost           | 1
  hedge           | 2
  clearing        | 2
  seed            | 2
}

// What a bird eats if it finds anything. A clearing's seed heads are locked in frost at dawn, and
// give more as the sun loosens them. Without that thaw, the best plan is to gamble in the morning,
// while the bird is still light.
pub fn Habitat.meal(self, turn: Turn) -> Fat {
  match self {
    :roost => 0
    :hedge => 7
    :clearing => 16 + turn * turn / 30
    :seed => 20
  }
}

pub const sure_catch = 100_000

// How often a hawk catches the bird that it stoops at, out of `sure_catch`.
pub fn catch_chance(exposure: Exposure, load: Fat) -> Int {
  claim 0 <= result < sure_catch
  claim (result == 0) == (exposure == 0)

  exposure * (100 + 3 * load)
}

pub proof fn weight_slows_escape(exposure: Exposure, lighter: Fat, heavier: Fat) {
  claim if exposure > 0 and lighter < heavier {
    catch_chance(exposure, lighter) < catch_chance(exposure, heavier)
  }
}
