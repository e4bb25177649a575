// A bird's plan as a map: the kind of place that it would choose at each hour and each weight.
import ../rules/fat { Fat, max_fat }
import ../rules/habitat { turns_per_day }
import ../rules/plan { Plan }
import ./bands

const column_width = 14

pub view Chart(current: Plan, reserves: Fat) {
  live columns = bands.of_the_day(current)

  <svg
    class="chart"
    viewBox="0 0 {turns_per_day * column_width} {max_fat}"
    role="img"
    aria-label="The bird's best choice at each hour and weight"
  >
    for column, stack in @columns key column {
      for index, band in stack key index {
        <rect
          class="kind-{band.kind.name}"
          x={column * column_width}
          y={max_fat - band.highest}
          width={column_width}
          height={band.highest - band.lowest + 1}
        />
      }
    }
    <rect class="target" y={max_fat - current.target()} width="100%" height="2"/>
    <text x="6" y={max_fat - current.target() - 6}>"target"</text>
    <circle cx={current.from * column_width + column_width / 2} cy={max_fat - reserves} r="8"/>
  </svg>
}
