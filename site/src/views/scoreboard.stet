// The running figures over each tower, and a sentence that compares them.
import ../rules/day { Side }
import ../rules/waits { Period, Summary, summarize }
import ../rules/workday { day_end }
import ../state/session
import ../words

fn today(side: Side) -> Summary? {
  summarize(session.study.day.tower(side), Period.whole_day.start, Period.whole_day.end)
}

pub view Scoreboard(side: Side) {
  live summary = today(side)
  live waiting = session.study.day.tower(side).controller.calls.sum(call => call.waiting.size)

  <div class="scoreboard side-{side.name}">
    <h2>{side.label}</h2>
    <dl>
      <div>
        <dt>"Average wait"</dt>
        <dd>{@summary.map(it => words.mean_seconds(it.mean_wait())) else "–"}</dd>
      </div>
      <div><dt>"Waiting now"</dt><dd>{@waiting.with_commas()}</dd></div>
      <div><dt>"Complaints"</dt><dd>{(@summary?.complaints else 0).with_commas()}</dd></div>
    </dl>
  </div>
}

pub view Verdict() {
  live text = verdict() + unfinished_text()

  <p class="verdict">{@text}</p>
}

fn verdict() -> Text {
  first = session.study.steps.first()
    else return "Same people, two towers. Change yours, and see who waits less."

  if first.time > session.now {
    return "The towers match until your first change, at {words.clock(first.time)}."
  }

  (some(yours), some(unchanged)) =
    (today(:yours), today(:unchanged)) else return "Nobody has come in yet."
  span = if session.is_over { "Over the day" } else { "So far today" }
  percent = words.percent_change(yours.mean_wait(), unchanged.mean_wait()) else 0
  if percent == 0 {
    return "{span}, the average wait is about the same in both towers."
  }

  "{span}, the average wait is {percent.abs().with_commas()}% {if percent < 0 { "shorter" } else { "longer" }} in your tower."
}

fn unfinished_text() -> Text {
  if not session.is_over { return "" }

  count = today(:yours)?.unfinished else 0
  if count == 0 { "" } else { " {unfinished_sentence(count)}" }
}

fn unfinished_sentence(count: Int) -> Text {
  verb = if count == 1 { "was" } else { "were" }
  "{count.with_noun("trip")} in your tower {verb} unfinished at {words.clock(day_end)}."
}
