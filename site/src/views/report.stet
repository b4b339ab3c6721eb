// A table that compares the two towers over one part of the day.
import fields
import extra/data_table
import ../rules/waits { Summary, summarize }
import ../state/clock
import ../state/inspection
import ../state/session
import ../words
import ./parts/percent_badge { PercentBadge }
import ./parts/period_choice { PeriodChoice }

data Line { measure: Text, yours: Text, unchanged: Text, percent: Int? }
Line is fields.Fields

pub view Report() {
  live period = inspection.period
  live yours = summarize(session.study.day.yours, @period.start, @period.end)
  live unchanged = summarize(session.study.day.unchanged, @period.start, @period.end)
  live columns = [
    data_table.column("measure", "Measure", sortable: false),
    data_table.column("yours", "Yours", sortable: false, numeric: true),
    data_table.column("unchanged", "Unchanged", sortable: false, numeric: true),
  ]
  live table = data_table.table(lines_for(@yours, @unchanged), line => line.measure, @columns)

  <div id="report" class="report" tabindex="-1">
    <PeriodChoice period={@period} on.choose={inspection.show_waits(value)}/>
    <data_table.Table
      table={@table}
      label="Waits in the two towers"
      empty="Nobody has called in this part of the day yet."
      cards={false}
    >
      view cell(line, field) {
        if field == "yours" and line.percent is some(percent) and percent != 0 {
          <PercentBadge percent={percent}/>" "
        }
        "{@table.cell_text(line, field)}"
      }
    </data_table.Table>
    if session.now < @period.end {
      <button on.click={clock.go_to(@period.end)}>"Run ahead to {words.clock(@period.end)}"</button>
    }
    <p class="muted">
      "A wait runs from calling a car to stepping into one, and a trip goes on until stepping out. "
      "Anyone who is still on the way counts for their time so far. A wait of a minute or more draws a complaint."
    </p>
  </div>
}

fn lines_for(yours: Summary?, unchanged: Summary?) -> List<Line> {
  (some(a), some(b)) = (yours, unchanged) else return []
  [
    count_line("Trips", a.trips, b.trips),
    mean_line("Average wait", a.mean_wait(), b.mean_wait()),
    count_line("Longest wait", a.longest_wait, b.longest_wait, unit: " s"),
    mean_line("Average trip", a.mean_duration(), b.mean_duration()),
    count_line("Complaints", a.complaints, b.complaints),
  ]
}

fn mean_line(measure: Str, yours: F64, unchanged: F64) -> Line {
  Line {
    measure,
    yours: words.mean_seconds(yours),
    unchanged: words.mean_seconds(unchanged),
    percent: words.percent_change(yours, unchanged),
  }
}

fn count_line(measure: Str, yours: Int, unchanged: Int, unit: Str = "") -> Line {
  Line {
    measure,
    yours: "{yours.with_commas()}{unit}",
    unchanged: "{unchanged.with_commas()}{unit}",
    percent: words.percent_change(F64(yours), F64(unchanged)),
  }
}
