// How a spell went, and the viewer's best at each.
import ./clock { flock_size }
import ./spell { SpellNumber }
import ./winter { Winter }

pub data Ending { number: SpellNumber, through: Int, caught: Int, starved: Int, handfuls: Int }

pub fn of(season: Winter) -> Ending? {
  claim (result is not none) == season.is_over()
  claim if result is some(end) {
    end.through == season.living() and end.through + end.caught + end.starved == flock_size
  }

  if not season.is_over() { return none }
  Ending {
    number: try season.spell?.number,
    through: season.living(),
    caught: season.journal.lines.sum(line => line.names(:caught).size),
    starved: season.journal.lines.sum(line => line.names(:starved).size),
    handfuls: try season.sack,
  }
}

// The most birds brought through each spell that has been finished.
pub type Bests { pub readonly through: Map<SpellNumber, Int> }

pub fn Bests.new() -> Bests { Bests { through: Map() } }

pub fn Bests.record(edit self, end: Ending) {
  claim @through.get(end.number) == match (old @through).get(end.number) {
    some(best) => max(best, end.through)
    none => end.through
  }

  claim every other: SpellNumber {
    other == end.number or @through.get(other) == (old @through).get(other)
  }

  edit best = @through.get_or_insert(end.number, end.through)
  best = max(best, end.through)
}
