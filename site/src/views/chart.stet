// A bird's plan as a map: the kind of place that it would choose at each hour and each weight.
import ../rules/fat { Fat, max_fat }
import ../rules/habitat { Habitat, Turn, turns_per_day }
import ../rules/outlook { Outlook }
import ../rules/plan { Plan }

const column_width = 14

// A run of weights that all lead to the same kind of place in one turn.
data Band { turn: Turn, kind: Habitat, lowest: Fat, highest: Fat }

fn bands_of(whole_day: Plan) -> List<Band> {
  var found = List<Band>()
  for turn in 0..turns_per_day {
    for reserves in 1..=max_fat {
      kind = whole_day.outlook.prospects[whole_day.best(turn, reserves)].habitat
      if reserves > 1 and found[found.size - 1].kind == kind {
        found[found.size - 1].highest = reserves
      } else {
        found.push(Band { turn, kind, lowest: reserves, highest: reserves })
      }
    }
  }

  found
}

// A bird only plans back to the present, so this takes the same beliefs back to sunrise.
pub view Chart(beliefs: Outlook, turn: Int, reserves: Fat) {
  live whole_day = Plan(beliefs, 0)
  live bands = bands_of(@whole_day)

  <svg
    class="chart"
    viewBox="0 0 {turns_per_day * column_width} {max_fat}"
    role="img"
    aria-label="The bird's best choice at each hour and weight"
  >
    for index, band in @bands key index {
      <rect
        class="kind-{band.kind.name}"
        x={band.turn * column_width}
        y={max_fat - band.highest}
        width={column_width}
        height={band.highest - band.lowest + 1}
      />
    }
    <rect class="target" y={max_fat - @whole_day.target()} width="100%" height="2"/>
    <text x="6" y={max_fat - @whole_day.target() - 6}>"target"</text>
    <circle cx={turn * column_width + column_width / 2} cy={max_fat - reserves} r="8"/>
  </svg>
}
