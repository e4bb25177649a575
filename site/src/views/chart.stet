// A bird's plan as a map: the kind of place that it would choose at each hour and each weight.
import ../rules/fat { Fat, max_fat }
import ../rules/habitat { turns_per_day }
import ../rules/outlook { Outlook }
import ../rules/plan { Plan }
import ./bands

const column_width = 14

// A bird only plans back to the present, so this takes the same beliefs back to sunrise.
pub view Chart(beliefs: Outlook, turn: Int, reserves: Fat) {
  live whole_day = Plan(beliefs, 0)
  live columns = List.filled_by(turns_per_day, column => bands.in_turn(@whole_day, column))

  <svg
    class="chart"
    viewBox="0 0 {turns_per_day * column_width} {max_fat}"
    role="img"
    aria-label="The bird's best choice at each hour and weight"
  >
    for column, stack in @columns key column {
      for index, band in stack key index {
        <rect
          class="kind-{band.kind.name}"
          x={column * column_width}
          y={max_fat - band.highest}
          width={column_width}
          height={band.highest - band.lowest + 1}
        />
      }
    }
    <rect class="target" y={max_fat - @whole_day.target()} width="100%" height="2"/>
    <text x="6" y={max_fat - @whole_day.target() - 6}>"target"</text>
    <circle cx={turn * column_width + column_width / 2} cy={max_fat - reserves} r="8"/>
  </svg>
}
