// The comparison's table, with a row for each list of changes.
import fields
import extra/data_table
import ../rules/ranking { Row }
import ../rules/step { Step }
import ../rules/waits { Summary }
import ../rules/week { Week }
import ../rules/workday { Weekday, day_end }
import ../words
import ./parts/percent_badge { PercentBadge }

data Line { name: Text }
Line is fields.Fields

pub view WeekTable(rows: List<Row>, on.choose: (List<Step>, Weekday)) {
  live unchanged = rows.first_where(row => row.is_unchanged())?.week
  live has_unfinished = rows.any(row => (row.week?.total.unfinished else 0) > 0)
  live columns = columns_for(@has_unfinished)
  live table = data_table.table(rows.map(row => Line { name: row.name }), it => it.name, @columns)

  <data_table.Table table={@table} label="Each plan's week" class="weeks">
    view cell(line, field) {
      row = rows.first_where(it => it.name == line.name) else return
      if field == "name" {
        <Name row={row}/>
      } else if row.week is some(week) and @unchanged is some(usual) {
        <Figure
          name={row.name}
          field={field}
          week={week}
          usual={if row.is_unchanged() { none } else { usual }}
          on.choose={on.choose((row.steps, value))}
        />
      } else {
        <span class="muted">"…"</span>
      }
    }
  </data_table.Table>
}

fn columns_for(has_unfinished: Bool) -> List<data_table.Column> {
  var columns: List<data_table.Column> = [
    data_table.column("name", "Plan", sortable: false, cell_class: "wrap"),
  ]
  for weekday in Weekday.all {
    columns.push(figure_column(weekday.name, weekday.label[..3]))
  }

  columns.push(figure_column("week", "Week"))
  columns.push(figure_column("trip", "Average trip"))
  columns.push(figure_column("longest", "Longest wait"))
  columns.push(figure_column("complaints", "Complaints"))
  columns.push(figure_column("days", "Days better, worse"))
  if has_unfinished {
    columns.push(figure_column("unfinished", "Unfinished at {words.clock(day_end)}"))
  }

  columns
}

fn figure_column(field: Str, label: Str) -> data_table.Column {
  data_table.column(field, label, sortable: false, numeric: true, has_data: false)
}

view Name(row: Row) {
  <strong class="row-name">{row.name}</strong>
  if row.is_unchanged() {
    <p class="muted">"No changes"</p>
  } else {
    <details>
      <summary aria-label="{row.steps.size.with_noun("change")} in {row.name}">
        {row.steps.size.with_noun("change")}
      </summary>
      <ol>
        for place, step in row.steps key place {
          <li>
            <span class="muted">"{words.clock(step.time)} "</span>{words.change_text(step.change)}
          </li>
        }
      </ol>
    </details>
  }
}

// `usual` is the unchanged tower's week, which its own row isn't compared with.
view Figure(name: Str, field: Str, week: Week, usual: Week?, on.choose: Weekday) {
  if Weekday.from_name(field) is some(weekday) {
    <button
      class="plain day"
      aria-description="Opens {name} on {weekday.label}"
      on.click={on.choose(weekday)}
    >
      <Wait summary={week.days[Int(weekday)]} usual={usual.map(it => it.days[Int(weekday)])}/>
    </button>
  } else {
    match field {
      "week" => <strong><Wait summary={week.total} usual={usual?.total}/></strong>
      "trip" => "{words.mean_seconds(week.total.mean_duration())}"
      "longest" => "{week.total.longest_wait.with_commas()} s"
      "complaints" => <strong>{week.total.complaints.with_commas()}</strong>
      "days" => if usual is some(other) { {days_text(week.days, other.days)} }
      else => if week.total.unfinished > 0 { {week.total.unfinished.with_commas()} }
    }
  }
}

view Wait(summary: Summary, usual: Summary?) {
  <span class="wait">
    <span class="seconds">{words.mean_seconds(summary.mean_wait())}</span>
    if usual is some(other) and wait_change(summary, other) is some(percent) {
      " "<PercentBadge percent={percent}/>
    }
  </span>
}

fn wait_change(summary: Summary, usual: Summary) -> Int? {
  words.percent_change(summary.mean_wait(), usual.mean_wait())
}

// How many days are better, and how many worse, going by the percentages that she sees.
fn days_text(days: [Summary], usual: [Summary]) -> Text {
  percents = Weekday.all.filter_map(day => wait_change(days[Int(day)], usual[Int(day)]))
  "{percents.count(it => it < 0)}, {percents.count(it => it > 0)}"
}
