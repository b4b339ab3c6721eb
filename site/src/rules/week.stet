// Runs a list of changes on each weekday, and adds the five days up.
import ./building { Trip }
import ./for_proofs/lone_tower { tower_at }
import ./step { Step, is_in_order }
import ./study { Study }
import ./waits { Period, Summary, summarize, sums_up }
import ./workday { Weekday, day_end, trips_for }

// One list's figures for one whole weekday. It carries the list that it was run with, so it can't
// be taken for another's. `summaries` has one for each part of the day.
pub type DayRun { steps: List<Step>, weekday: Weekday, summaries: List<Summary> }
  claim @summaries.size == Period.all.size
  claim every period: Period { is_figure(@summaries[Int(period)], @steps, @weekday, period) }

// Whether this sums up that part of the day at 19:00. `Study` is proved to have this same tower.
spec fn is_figure(summary: Summary, steps: [Step], weekday: Weekday, period: Period) -> Bool {
  if not is_in_order(steps) { return true }
  trips = trips_in_order(weekday) else return false
  tower = tower_at(day_end, trips, steps) else return false
  sums_up(summary, tower.journeys.filter(it => period.start <= it.trip.time < period.end), day_end)
}

// To a proof, this is none if the call wouldn't return.
fn trips_in_order(weekday: Weekday) -> List<Trip>? {
  trips_for(Int(weekday)).sorted_by(trip => trip.time)
}

// This can take many seconds, so the page calls it in a worker.
pub fn DayRun.new(steps: List<Step>, weekday: Weekday) -> DayRun {
  claim result.is_of(steps, weekday)

  var study = Study(trips_for(Int(weekday)), steps: steps)
  study.go_to(day_end)
  prove trips_in_order(weekday) == some(study.day.trips)
  prove if is_in_order(steps) {
    identical(tower_at(day_end, study.day.trips, steps), some(study.day.yours))
  }

  var summaries = List<Summary>()
  for place, period in Period.all {
    invariant summaries.size == place
    invariant every done: Period {
      if Int(done) < place { is_figure(summaries[Int(done)], steps, weekday, done) }
    }

    summary = summarize(study.day.yours, period.start, period.end)
      else panic("people call in every part of a weekday")
    prove is_figure(summary, steps, weekday, period)
    summaries.push(summary)
  }

  DayRun { steps, weekday, summaries }
}

pub fn DayRun.is_of(self, steps: [Step], weekday: Weekday) -> Bool {
  claim result == (@steps == steps and @weekday == weekday)

  @weekday == weekday and @steps == steps
}

// One part of the day, from Monday to Friday.
pub type Week { pub readonly days: List<Summary>, pub readonly total: Summary }
  claim @days.size == 5
  // Each of the days' trips is counted once.
  claim @total.trips == @days.sum(day => day.trips)
  claim @total.total_wait == @days.sum(day => day.total_wait)
  claim @total.total_duration == @days.sum(day => day.total_duration)
  claim @total.complaints == @days.sum(day => day.complaints)
  claim @total.unfinished == @days.sum(day => day.unfinished)
  claim @days.all(day => day.longest_wait <= @total.longest_wait)
  claim @days.any(day => day.longest_wait == @total.longest_wait)

// It's none until this very list has been run on all five days.
pub fn week_of(steps: [Step], period: Period, runs: [DayRun]) -> Week? {
  claim (result is not none) == every weekday: Weekday { runs.any(it => it.is_of(steps, weekday)) }
  claim if result is some(week) {
    every weekday: Weekday { is_figure(week.days[Int(weekday)], steps, weekday, period) }
  }

  var days = List<Summary>()
  for weekday in Weekday.all {
    run = try runs.first_where(it => it.is_of(steps, weekday))
    days.push(run.summaries[Int(period)])
  }

  var total = days[0]
  for day in days[1..] { total = total.plus(day) }
  Week { days, total }
}
