// The study that the whole page shows. Only this file can alter it: clock.stet and rewind.stet move
// its time, and everything else goes through `revise`.
import ../rules/study { Study }
import ../rules/workday { Weekday, day_end, hour, minute, trips_for }
import ./rewind
import ./saved_work { Work }

// The page opens as the morning rush is building.
pub const opening_time = 8 * hour + 35 * minute

pub var weekday = saved_work.latest.weekday
pub var study = opening_study(saved_work.latest)

// How many times the clock has been moved by hand, for views that only follow it now and then.
pub var jumps = 0

pub live now = @study.day.now()
pub live is_over = @now == day_end
pub live settings = @study.day.yours.controller.settings
live work = Work { weekday: @weekday, steps: @study.steps }

fn opening_study(saved: Work) -> Study {
  var opening = Study(trips_for(Int(saved.weekday)), steps: saved.steps)
  opening.go_to(opening_time)
  opening
}

task save_work {
  restart on @work

  saved_work.keep(@work)
}

// Every edit is made here, so that each happens at the time that the slider's keys have chosen.
pub fn revise(alter: fn(edit Study)) {
  rewind.finish()
  alter(edit @study)
}

pub fn set_weekday(chosen: Weekday) {
  revise(it => it.replace_trips(trips_for(Int(chosen))))
  @weekday = chosen
}

pub fn let_pass(seconds: Int) { @study.go_to(@now + seconds) }

pub fn jump_to(time: Int) {
  @study.go_to(time)
  @jumps += 1
}

// A jump that has been run on the side, from `Study.rewound`.
pub fn jump_into(take rerun: Study) {
  @study = rerun
  @jumps += 1
}
