// The whole day as a chart, with a slider over it that moves the clock.
import ../rules/building { Trip }
import ../rules/day { Side }
import ../rules/tower { Tower }
import ../rules/waits { summarize }
import ../rules/workday { day_end, day_start, hour, minute }
import ../state/clock
import ../state/rewind
import ../state/session
import ../words

// The chart is one unit wide for each minute, and 100 high.
const chart_width = (day_end - day_start) / minute
const slot_minutes = 10
const slot_seconds = slot_minutes * minute
const slot_count = chart_width / slot_minutes

table Landmark | label: Str | time: Int {
  morning      | "Morning"  | session.opening_time
  lunch        | "Lunch"    | 12 * hour + 20 * minute
  evening      | "Evening"  | 17 * hour + 10 * minute
}

// The average wait of the people who called in one slot of the day.
data Point { slot: Int, wait: F64 }

pub view Timeline() {
  <section class="panel timeline" aria-label="The day">
    <header>
      <p class="legend">
        "Average wait: "
        <span class="key-yours">"yours"</span>
        <span class="key-unchanged">"unchanged"</span>
        <span class="key-traffic">"people calling"</span>
      </p>
      <div role="group" aria-label="Jump to">
        for landmark in Landmark.all {
          <button class="small ghost" on.click={clock.go_to(landmark.time)}>
            {landmark.label}
          </button>
        }
      </div>
    </header>
    <div class="plot">
      <Traffic/>
      <WaitLines/>
      <Scrubber/>
    </div>
    <div class="hours" aria-hidden="true">
      for time in day_start..=day_end by 2 * hour { <span>{words.clock(time)}</span> }
    </div>
  </section>
}

view Traffic() {
  live counts = trips_per_slot(session.study.day.trips)
  live most = max(@counts.max() else 0, 1)

  <svg viewBox="0 0 {chart_width} 100" preserveAspectRatio="none" aria-hidden="true">
    for slot, count in @counts key slot {
      height = 90 * count / @most
      <rect
        class="traffic"
        x={slot * slot_minutes + 1}
        y={100 - height}
        width={slot_minutes - 2}
        height={height}
      />
    }
  </svg>
}

view WaitLines() {
  live yours = wait_points(session.study.day.yours)
  live unchanged = wait_points(session.study.day.unchanged)
  live top = top_of_scale(@yours + @unchanged)

  <span class="scale">"{@top.with_commas()} s"</span>
  <svg
    viewBox="0 0 {chart_width} 100"
    preserveAspectRatio="none"
    role="img"
    aria-label="The average wait in each tower, for every ten minutes so far"
  >
    <path class="line-unchanged" d={line_through(@unchanged, @top)}/>
    <path class="line-yours" d={line_through(@yours, @top)}/>
  </svg>
}

view Scrubber() {
  // Going back runs the day again, so the clock moves only when the slider is let go.
  var held: Int? = none

  // Whether a key is down. The browser takes each of its repeats for letting go.
  var is_keyed = false

  live minutes = @held else (clock.chosen_time / minute)

  fn let_go(chosen: Int) {
    @held = none
    if @is_keyed { clock.go_by_key_to(chosen * minute) } else { clock.go_to(chosen * minute) }
  }

  // The control that she's turning to has to show the time that she chose.
  fn leave() {
    @held = none
    @is_keyed = false
    rewind.finish()
  }

  <input
    type="range"
    aria-label="Move the clock"
    aria-valuetext={words.clock(@minutes * minute)}
    min={day_start / minute}
    max={day_end / minute}
    value={@minutes}
    on.input={@held = value}
    on.change={let_go(value)}
    on.pointerup={if @held is some(chosen) { let_go(chosen) }}
    on.pointercancel={@held = none}
    on.keydown={@is_keyed = true}
    on.keyup={@is_keyed = false}
    on.blur={leave()}
  />
  <div class="playhead" style.left="{percent_of_day(@minutes * minute)}%" aria-hidden="true">
    <span>{words.clock(@minutes * minute)}</span>
  </div>
}

fn percent_of_day(time: Int) -> F64 { 100.0 * F64(time - day_start) / F64(day_end - day_start) }

fn trips_per_slot(trips: [Trip]) -> List<Int> {
  var counts = List.filled(slot_count, 0)
  for trip in trips { counts[(trip.time - day_start) / slot_seconds] += 1 }
  counts
}

fn wait_points(tower: Tower) -> List<Point> {
  var points = List<Point>()
  for slot in 0..slot_count {
    start = day_start + slot * slot_seconds
    summary = summarize(tower, start, start + slot_seconds) else continue
    points.push(Point { slot, wait: summary.mean_wait() })
  }

  points
}

// The next half minute above the longest of these waits.
fn top_of_scale(points: [Point]) -> Int {
  longest = points.filter_map(point => point.wait.floor().to_int()).max() else 0
  (longest / 30 + 1) * 30
}

// The line breaks wherever nobody called. "h0" gives a point that stands alone a dot.
fn line_through(points: [Point], top: Int) -> Text {
  var path = ""
  for i, point in points {
    x = point.slot * slot_minutes + slot_minutes / 2
    y = (100.0 - 100.0 * point.wait / F64(top)).to_fixed(1)
    is_joined = i > 0 and points[i - 1].slot == point.slot - 1
    path.add(if is_joined { "L{x} {y}" } else { "M{x} {y}h0" })
  }

  path
}
