// Every plan over the whole week. The days are run in workers, apart from the study that she's
// working on, and only while this is open.
import icons { Icon }
import worker
import widgets/dialog
import ../rules/ranking { Row, lists_to_compare, rows_for }
import ../rules/step { Step }
import ../rules/waits { Period }
import ../rules/week { DayRun }
import ../rules/workday { Weekday, day_end, day_start }
import ../state/clock
import ../state/edits
import ../state/inspection
import ../state/saved_plans
import ../state/session
import ./parts/period_choice { PeriodChoice }
import ./week_table { WeekTable }

// Each day that has been run since the page was loaded.
var runs = List<DayRun>()

pub view Comparison(on.close) {
  var period = Period.whole_day
  var has_failed = false

  live lists = lists_to_compare(saved_plans.all, session.study.steps)
  live rows = rows_for(@lists, @period, @runs)

  // Plans that have the same list share its runs.
  live days = Set.of(@lists.flat_map(list => Weekday.all.map(weekday => (list.steps, weekday))))
  live days_to_run =
    @days.keys().filter(((steps, day)) => not @runs.any(it => it.is_of(steps, day)))
  live is_done = @days_to_run.is_empty() and not saved_plans.is_loading

  // Shows the day behind one figure. Going back to its start first means that it's run just once.
  fn show_day(steps: [Step], weekday: Weekday) {
    clock.go_to(day_start)
    edits.open(steps)
    session.set_weekday(weekday)
    clock.go_to(day_end)
    inspection.show_waits(@period)
    on.close()
    Window.focus("report")
  }

  <dialog.Dialog class="comparison" aria-label="The week compared" on.close={on.close()}>
    <div class="content" tabindex="-1" autofocus>
      <div class="heading">
        <h2>"The week compared"</h2>
        <PeriodChoice period={@period} on.choose={@period = value}/>
        <button on.click={on.close()}><Icon name={icons.x}/>"Close"</button>
      </div>
      <div class="outcome">
        <p class="fewest" role="status">
          if @is_done { {winner_text(@rows)} }
        </p>
        if @has_failed and not @is_done {
          <p class="alert danger" role="alert">
            "Part of the page didn't load, so the week can't be run. Check your connection, and compare again."
          </p>
        } else if not @is_done {
          done = @days.size - @days_to_run.size
          <label class="progress">
            <span class="spinner"></span>
            "Running the week: {done} of {@days.size} days done"
            <progress max={@days.size} value={done}></progress>
          </label>
        }
      </div>
      <WeekTable rows={@rows} on.choose={show_day(value.0, value.1)}/>
      <p class="muted">
        if @rows.size == 1 {
          "Make some changes or save a plan, and they'll be compared here. "
        }
        "The days and the week give the average wait, and its percentage against the unchanged tower. "
        "Choose a day's figure to open that row's changes on that day."
      </p>
    </div>
    for (steps, weekday) in @days_to_run key (steps, weekday) {
      <Runner steps={steps} weekday={weekday} on.fail={@has_failed = true}/>
    }
  </dialog.Dialog>
}

// This draws nothing. Its worker is stopped as soon as it goes.
view Runner(steps: List<Step>, weekday: Weekday, on.fail) {
  task run_day {
    (list, day) = (steps, weekday)
    run = await worker.run(() => DayRun(list, day)) else return on.fail()
    @runs.push(run)
  }
}

fn winner_text(rows: [Row]) -> Text {
  if rows.first() is some(first)
      and first.week?.total.complaints is some(fewest)
      and rows.first_where(row => row.is_unchanged())?.week?.total.complaints is some(usual)
      and fewest < usual {
    return "Fewest complaints: {first.name}, with {fewest.with_commas()} against {usual.with_commas()} unchanged."
  }

  "No plan draws fewer complaints than the unchanged tower."
}
