// The changes that the manager has made, with ways to take them back or to make them last all day.
import icons { Icon }
import ../rules/building { lobby }
import ../rules/settings { Change, Settings }
import ../rules/workday { day_start }
import ../state/edits
import ../state/session
import ../words

data Idea { key title: Text, changes: List<Change> }

const ideas: List<Idea> = [
  Idea {
    title: "Park three cars in the lobby",
    changes: [:duty(0, :parked(lobby)), :duty(1, :parked(lobby)), :duty(2, :parked(lobby))],
  },
  Idea { title: "Let the movers have a car", changes: [:duty(5, :movers)] },
  Idea {
    title: "Keypads, with only five cars",
    changes: [:method(:keypads), :duty(5, :out_of_service)],
  },
]

pub view ChangeList() {
  live has_steps = not session.study.steps.is_empty()

  <section class="change-list" tabindex="-1">
    <h2>"Your changes"</h2>
    if @has_steps { <Steps/> } else { <Ideas/> }
  </section>
}

view Ideas() {
  <BringBack/>
  <p class="muted">"None yet. Here are some to try."</p>
  for idea in ideas {
    <button class="small" on.click={for change in idea.changes { edits.make(change) }}>
      {idea.title}
    </button>
  }
}

view Steps() {
  live steps = session.study.steps
  live for_whole_day = session.study.steps_for_whole_day()

  <div class="row">
    // Here it pushes neither the list nor "Undo all" under the pointer when it appears.
    <BringBack/>
    <button
      class="small"
      data-tip="Replaces the changes so far with the present settings, and runs the day again"
      disabled={@steps == @for_whole_day or session.settings == Settings()}
      on.click={edits.apply_from_start()}
    >
      "Apply from {words.clock(day_start)}"
    </button>
    <button class="small" on.click={edits.undo_all()}>"Undo all"</button>
  </div>
  <ol>
    // A step that moves up gets a new button, even if it's just like the one that has gone, so
    // that a second press can't undo it too.
    for place, step in @steps key (place, step, @steps.count(other => other == step)) {
      text = words.change_text(step.change)
      <li>
        <span class="step" class.muted={step.time > session.now}>
          <span class="muted">"{words.clock(step.time)} "</span>
          {text}
          if session.study.is_skipped(place) {
            " (skipped, as it's the last car)"
          } else if step.time > session.now {
            " (to come)"
          }
        </span>
        <button
          class="small ghost icon"
          aria-label="Undo {words.clock(step.time)} {text}"
          on.click={edits.undo(place)}
        >
          <Icon name={icons.x}/>
        </button>
      </li>
    }
  </ol>
}

view BringBack() {
  if session.study.to_bring_back is not none {
    <button class="small primary" on.click={edits.bring_back()}>"Bring back"</button>
  }
}
