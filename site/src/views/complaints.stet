// The day's worst waits, each beside what the same person met with in the other tower.
import ../rules/day { Side }
import ../rules/journey { Journey }
import ../rules/waits { worst_complaints }
import ../state/inspection
import ../state/session
import ../words
import ./parts/side_picker { SidePicker }

const most_shown = 12

pub view Complaints() {
  live places = worst_complaints(session.study.day.tower(inspection.side), most_shown)

  <div class="complaints">
    <SidePicker/>
    if @places.is_empty() {
      <p class="muted">"No complaints. Nobody in this tower has waited a minute yet."</p>
    } else {
      <p class="muted">"Today's longest waits. Choose one to see how its car was picked."</p>
      <ol tabindex="-1">
        for place in @places { <Complaint side={inspection.side} place={place}/> }
      </ol>
    }
  </div>
}

view Complaint(side: Side, place: Int) {
  tower = session.study.day.tower(side)
  journey = tower.journeys.get(place) else return
  twin = session.study.day.tower(side.other()).journeys[place]
  trip = journey.trip

  <li>
    <button
      class="plain entry"
      on.click={
        if tower.decision_for(place) is some(decision) { inspection.inspect(side, decision) }
      }
    >
      <span class="muted">{words.minute_clock(trip.time)}</span>
      <span>
        <span class="who">
          "{words.person_name(trip.person)}, from {words.floor_sign(trip.from)} to {words.floor_sign(trip.to)}"
        </span>
        <small>"{wait_text(twin)} in the other tower"</small>
      </span>
      <strong>{wait_text(journey)}</strong>
    </button>
  </li>
}

fn wait_text(journey: Journey) -> Text {
  "{journey.wait(session.now).with_commas()} s{if journey.boarding is none { " so far" } else { "" }}"
}
