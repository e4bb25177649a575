// A bird's plan as a map: the kind of place that it would choose at each hour and each weight.
import ../rules/clock { flock_size }
import ../rules/fat { Fat, max_fat }
import ../rules/habitat { turns_per_day }
import ../rules/plan { Plan }
import ./bands

const column_width = 14
const width = turns_per_day * column_width

// The room for the scales, on the left and below, and for half of the last hour's label.
const left_margin = 68
const right_margin = 34
const bottom_margin = 44

const turns_per_mark = 8
const fat_per_mark = 50

pub view Chart(current: Plan, reserves: Fat) {
  live columns = bands.of_the_day(current)

  <svg
    class="chart"
    viewBox="{-left_margin} 0 {left_margin + width + right_margin} {max_fat + bottom_margin}"
    role="img"
    aria-label="The bird's best choice at each hour and weight"
  >
    for column, stack in @columns key column {
      for index, band in stack key index {
        <rect
          class="kind-{band.kind.name}"
          x={column * column_width}
          y={max_fat - band.highest}
          width={column_width}
          height={band.highest - band.lowest + 1}
        />
      }
    }
    <rect class="target" y={max_fat - current.target()} width={width} height="2"/>
    <text x="6" y={max_fat - current.target() - 6}>"target"</text>
    <Scales/>
    <circle cx={current.from * column_width + column_width / 2} cy={max_fat - reserves} r="8"/>
  </svg>
}

view Scales() {
  <g class="hours">
    for turn in 0..=turns_per_day by turns_per_mark {
      x = turn * column_width
      <line x1={x} x2={x} y1={max_fat} y2={max_fat + 8}/>
      <text x={x} y={max_fat + 30}>{clock.label(turn * flock_size)}</text>
    }
  </g>
  <g class="grams">
    for amount in 0..=max_fat by fat_per_mark {
      y = max_fat - amount
      <line x1="-8" x2="0" y1={y} y2={y}/>
      <text x="-13" y={y}>"{(F64(amount) / 100.0).to_fixed(1)} g"</text>
    }
  </g>
}
