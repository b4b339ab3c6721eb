// Shows why a call went to its car, and lists the latest assignments to choose from.
import ../reasons
import ../state/clock
import ../state/inspection
import ../state/session
import ../words
import ./explanation { Explanation }
import ./parts/side_picker { SidePicker }

const log_page = 15

pub view Inspector() {
  // Decisions come too fast to read or to click. So while the day plays, this is refreshed only now
  // and then, and not at all while the pointer is on it.
  var refreshed_at = session.now
  var is_pointed_at = false

  task refresh_now_and_then {
    run while clock.is_playing and not @is_pointed_at

    loop {
      @refreshed_at = session.now
      await sleep(4s)
    }
  }

  // Wherever the pointer is, it holds still only from where the clock last started or jumped to.
  task start_with_clock {
    restart on clock.is_playing, session.jumps

    @refreshed_at = session.now
  }

  live cutoff = if clock.is_playing { @refreshed_at } else { session.now }
  live log_size = inspection.decisions.partition_point(decision => decision.time <= @cutoff)
  live shown = inspection.picked_decision else (@log_size - 1)

  <div
    class="inspector"
    on.pointerenter={@is_pointed_at = true}
    on.pointerleave={@is_pointed_at = false}
  >
    <SidePicker/>
    if @shown < 0 {
      <p class="muted">"Nobody has called an elevator yet."</p>
    } else {
      <DecisionCard place={@shown}/>
      <DecisionLog size={@log_size} shown={@shown}/>
    }
  </div>
}

view DecisionCard(place: Int) {
  decision = inspection.decisions.get(place) else return

  <article id="decision" class="decision">
    <header>
      <h3>"{reasons.request_text(decision.request)} → car {words.letter(decision.choice.car)}"</h3>
      <p class="cause muted">
        "{words.exact_clock(decision.time)} · {reasons.cause_text(decision, inspection.decisions)}"
      </p>
    </header>
    <Explanation decision={decision}/>
    <div class="row links">
      if decision.replaces is some(earlier) {
        <button class="link" on.click={inspection.inspect(inspection.side, earlier)}>
          "Previous assignment"
        </button>
      }
      if inspection.decisions.find_last_where(other => other.replaces == place) is some(later) {
        <button class="link" on.click={inspection.inspect(inspection.side, later)}>
          "Reassignment"
        </button>
      }
      if inspection.picked_decision is not none {
        <button class="link end" on.click={inspection.follow(inspection.side)}>"Latest"</button>
      }
    </div>
  </article>
}

view DecisionLog(size: Int, shown: Int) {
  var length = log_page

  <h2>"Recent assignments"</h2>
  <ol class="log" tabindex="-1">
    for place in reverse max(0, size - @length)..size {
      decision = inspection.decisions.get(place) else continue
      <li>
        <button
          class="plain entry"
          aria-current={place == shown}
          on.click={inspection.inspect(inspection.side, place)}
        >
          <span class="muted">{words.exact_clock(decision.time)}</span>
          <span>
            {reasons.request_text(decision.request)}
            if decision.cause != :new_call {
              <small>{reasons.cause_text(decision, inspection.decisions)}</small>
            }
          </span>
          <strong>"→ {words.letter(decision.choice.car)}"</strong>
        </button>
      </li>
    }
  </ol>
  if size > @length {
    <button class="small" on.click={@length += log_page}>"Show earlier ones"</button>
  }
}
