// What she's looking into: the tab beside the towers, and the tower and the decision that it shows.
import ../rules/day { Side }
import ../rules/waits { Period }
import ./clock
import ./session

pub table Finding | label: Str {
  reasoning       | "Why this car?"
  waits           | "Waits"
  complaints      | "Complaints"
}

// A place in a tower's log, and the study's count of restarts when it was picked.
data Pick { place: Int, restarts: Int }

pub var finding = Finding.reasoning
pub var period = Period.whole_day
pub var side = Side.yours
var pick: Pick? = none

pub live decisions = session.study.day.tower(@side).controller.decisions

// While this is none, the inspector follows the latest decision. Running the day again writes a new
// log, so a pick from the old one lapses by itself.
pub live picked_decision: Int? = if @pick is some(pick)
    and pick.restarts == session.study.restarts {
  pick.place
} else {
  none
}

// The Waits tab starts on the whole day each time that she comes to it.
pub fn show(chosen: Finding) {
  if chosen != @finding { @period = :whole_day }
  @finding = chosen
}

pub fn show_waits(chosen: Period) {
  @finding = :waits
  @period = chosen
}

// This pauses, so that the picture stays as it is while she reads.
pub fn inspect(chosen: Side, place: Int) {
  clock.pause()
  @finding = :reasoning
  @side = chosen
  @pick = Pick { place, restarts: session.study.restarts }
  Window.scroll_into_view("decision")
}

pub fn follow(chosen: Side) {
  @side = chosen
  @pick = none
}
