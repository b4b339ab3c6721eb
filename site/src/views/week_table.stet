// The comparison's table, with a row for each list of changes.
import fields
import extra/data_table
import ../rules/ranking { Row }
import ../rules/step { Step }
import ../rules/waits { Summary }
import ../rules/week { Week }
import ../rules/workday { Weekday, day_end }
import ../words
import ./parts/percent_badge { PercentBadge }

// The columns that are about the whole week, from left to right.
table Measure | heading: Text {
  wait        | "Week"
  trip        | "Average trip"
  longest     | "Longest wait"
  complaints  | "Complaints"
  days        | "Days better, worse"
  unfinished  | "Unfinished at {words.clock(day_end)}"
}

// The columns after a row's name.
type Column = day(Weekday) | week(Measure)

fn Column.heading(self) -> Text {
  match self {
    :day(weekday) => weekday.label[..3]
    :week(measure) => measure.heading
  }
}

// The data table knows a column only by a text, so each is listed under its heading.
fn columns_for(has_unfinished: Bool) -> Map<Text, Column> {
  measures = Measure.all.filter(measure => measure != :unfinished or has_unfinished)
  columns = Weekday.all.map(it => Column.day(it)) + measures.map(it => Column.week(it))
  Map.of(columns, column => (column.heading(), column))
}

// The data table reads just the name, and hands the row to each cell. A skipped field has to have a
// default, though this one is never used.
data Line { name: Text, row: Row = Row { name: "", steps: [], week: none } }
Line is fields.Fields { skip row }

const name_column = data_table.column("name", "Plan", sortable: false, cell_class: "wrap")

fn figure_column(heading: Str) -> data_table.Column {
  data_table.column(heading, heading, sortable: false, numeric: true, has_data: false)
}

pub view WeekTable(rows: List<Row>, on.choose: (List<Step>, Weekday)) {
  live unchanged = rows.first_where(row => row.is_unchanged())?.week
  live has_unfinished = rows.any(row => (row.week?.total.unfinished else 0) > 0)
  live columns = columns_for(@has_unfinished)
  live headers = [name_column] + @columns.keys().map(figure_column)
  live table =
    data_table.table(rows.map(row => Line { name: row.name, row }), it => it.name, @headers)

  <data_table.Table table={@table} label="Each plan's week" class="weeks">
    view cell(line, field) {
      row = line.row
      if field == name_column.field {
        <Name row={row}/>
      } else if row.week is some(week) and @unchanged is some(usual) {
        <WeekCell
          name={row.name}
          column={@columns.get(field) else panic("every header but the name's is a column's")}
          week={week}
          usual={if row.is_unchanged() { none } else { usual }}
          on.choose={on.choose((row.steps, value))}
        />
      } else {
        <span class="muted">"…"</span>
      }
    }
  </data_table.Table>
}

view Name(row: Row) {
  <strong class="row-name">{row.name}</strong>
  if row.is_unchanged() {
    <p class="muted">"No changes"</p>
  } else {
    <details>
      <summary aria-label="{row.steps.size.with_noun("change")} in {row.name}">
        {row.steps.size.with_noun("change")}
      </summary>
      <ol>
        for place, step in row.steps key place {
          <li>
            <span class="muted">"{words.clock(step.time)} "</span>{words.change_text(step.change)}
          </li>
        }
      </ol>
    </details>
  }
}

// `usual` is the unchanged tower's week, which its own row isn't compared with.
view WeekCell(name: Str, column: Column, week: Week, usual: Week?, on.choose: Weekday) {
  match column {
    :day(weekday) => <button
      class="plain day"
      aria-description="Opens {name} on {weekday.label}"
      on.click={on.choose(weekday)}
    >
      <Wait summary={week.days[Int(weekday)]} usual={usual.map(it => it.days[Int(weekday)])}/>
    </button>
    :week(:wait) => <strong><Wait summary={week.total} usual={usual?.total}/></strong>
    :week(:trip) => "{words.mean_seconds(week.total.mean_duration())}"
    :week(:longest) => "{week.total.longest_wait.with_commas()} s"
    :week(:complaints) => <strong>{week.total.complaints.with_commas()}</strong>
    :week(:days) => if usual is some(other) { {days_text(week.days, other.days)} }
    :week(:unfinished) => if week.total.unfinished > 0 { {week.total.unfinished.with_commas()} }
  }
}

view Wait(summary: Summary, usual: Summary?) {
  <span class="wait">
    <span class="seconds">{words.mean_seconds(summary.mean_wait())}</span>
    if usual is some(other) and wait_change(summary, other) is some(percent) {
      " "<PercentBadge percent={percent}/>
    }
  </span>
}

fn wait_change(summary: Summary, usual: Summary) -> Int? {
  words.percent_change(summary.mean_wait(), usual.mean_wait())
}

// How many days are better, and how many worse, going by the percentages that she sees.
fn days_text(days: [Summary], usual: [Summary]) -> Text {
  percents = Weekday.all.filter_map(day => wait_change(days[Int(day)], usual[Int(day)]))
  "{percents.count(it => it < 0)}, {percents.count(it => it > 0)}"
}
