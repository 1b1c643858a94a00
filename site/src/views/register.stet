// Every shortfall of the season, in a table that can be sorted and filtered.
import fields
import extra/data_table { DataTable }
import ../rules/case { Case }
import ../rules/weather { Day }
import ../words/history

data Entry {
  day: Day,
  day_name: Text,
  household: Text,
  short: Int,
  truth: Text,
  answer: Text,
  judgment: Text,
  water: Text,
}

Entry is fields.Fields

fn entry_of(case: Case) -> Entry {
  outcome = case.outcome() else panic("a season ends with every short jar judged")
  Entry {
    day: case.jar.day,
    day_name: "Day {case.jar.day}",
    household: case.jar.family.surname,
    short: case.jar.shortfall(),
    truth: history.what_it_was(case, outcome),
    answer: history.candor(case),
    judgment: history.title_of(outcome),
    water: if case.reception is some(reception) { history.name_of(reception) } else { "None" },
  }
}

pub view Register(shortfalls: List<Case>, on.revisit: Day) {
  live water_columns: List<data_table.Column> = if shortfalls.any(case => case.jar.was_sent_water) {
    [data_table.column("water", "Water sent", filter: true)]
  } else {
    []
  }

  live entries = shortfalls.map(case => entry_of(case))
  live days = Map
    .of(@entries, entry => (entry.day, entry.day_name))
    .map((day, name) => data_table.FilterOption { value: "{day}", label: name })
  live columns = [
    data_table.column("day", "Day", options: @days, also_shows: ["day_name"]),
    data_table.column("household", "Household", filter: true),
    data_table.column("short", "Cups short", numeric: true),
    data_table.column("truth", "What it really was", sortable: false),
    data_table.column("answer", "What they said"),
    data_table.column("judgment", "Your judgment", filter: true),
  ] + @water_columns
  live table = data_table.table(@entries, entry => "{entry.day} {entry.household}", @columns)

  <section class="register paper light">
    <h2>"Every short jar"</h2>
    <DataTable table={@table} label="Short jars">
      view cell(entry, field) {
        match field {
          "day" => <button
            class="link"
            aria-label="See the {entry.household} jar of day {entry.day}"
            on.click={on.revisit(entry.day)}
          >
            {entry.day_name}
          </button>
          else => "{@table.cell_text(entry, field)}"
        }
      }
    </DataTable>
  </section>
}
