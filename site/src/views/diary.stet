// The journal as a table, whose rows become cards wherever it's narrow.
import fields
import extra/data_table
import ../rules/journal { Report }
import ./words

data Row {
  day: Text,
  forecast: Text,
  chill: Text,
  handfuls: Int,
  meals: Int,
  hawks: Int,
  caught: Text,
  starved: Text,
  survived: Int,
}

Row is fields.Fields

fn row(line: Report) -> Row {
  Row {
    day: "Day {line.day}",
    forecast: words.temperature(line.forecast),
    chill: words.temperature(line.chill),
    handfuls: line.handfuls,
    meals: line.meals,
    hawks: line.hawks,
    caught: words.list(line.names(:caught)),
    starved: words.list(line.names(:starved)),
    survived: line.survived,
  }
}

const columns = [
  data_table.column("day", "Day", sortable: false),
  data_table.column("forecast", "Forecast", sortable: false),
  data_table.column("chill", "Real chill", sortable: false),
  data_table.column("handfuls", "Handfuls", sortable: false),
  data_table.column("meals", "Meals of seed", sortable: false),
  data_table.column("hawks", "Hawks", sortable: false),
  data_table.column("caught", "Caught", sortable: false),
  data_table.column("starved", "Starved", sortable: false),
  data_table.column("survived", "Saw dawn", sortable: false),
]

pub view Diary(lines: List<Report>) {
  live table = data_table.table(lines.map(row), shown => shown.day, columns)

  <section class="journal stack">
    <h2>"Journal"</h2>
    if lines.is_empty() {
      <p class="muted">"Each dawn adds a line."</p>
    } else {
      <data_table.Table table={@table} label="Journal" class="in-pane"/>
    }
  </section>
}
