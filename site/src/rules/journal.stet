// The record of each day and the night after it.
import ./clock { Tick }
import ./night { Chill, Forecast }

pub const most_lines = 10

pub type Cause = caught | starved
pub data Loss { name: Text, cause: Cause, tick: Tick }

// What happened in one day and the night after it. `flock` is how many birds began the day, and
// `meals` is how many they ate of the viewer's seed. The forecast is the one at nightfall.
pub data Report {
  day: Int,
  flock: Int,
  forecast: Forecast = 0,
  chill: Chill = 0,
  handfuls: Int = 0,
  meals: Int = 0,
  hawks: Int = 0,
  losses: List<Loss> = [],
  survived: Int = 0,
}

// The birds that were lost in this way, in the order that they died.
pub fn Report.names(self, cause: Cause) -> List<Text> {
  claim result.size == @losses.count(loss => loss.cause == cause)

  @losses.filter(loss => loss.cause == cause).map(loss => loss.name)
}

pub type Journal { pub readonly lines: List<Report> }
  claim @lines.size <= most_lines
  // Each bird that began the day was lost, or saw the dawn.
  claim every line in @lines { line.losses.size + line.survived == line.flock }

pub fn Journal.new() -> Journal { Journal { lines: [] } }

pub fn Journal.write(edit self, take line: Report) {
  proved require line.losses.size + line.survived == line.flock
  claim @lines == (old @lines)[Int(old @lines.size == most_lines)..] + [line]

  if @lines.size == most_lines { _ = @lines.remove(0) }
  @lines.push(line)
}
