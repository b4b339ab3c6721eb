// Keeps her weekday and her list through a reload. Each tab has its own, so that she can compare
// two lists side by side.
import json { Json }
import storage
import ../rules/step { Step }
import ../rules/workday { Weekday }

// All that she has made. The rest of a study can be worked out from it.
pub data Work { weekday: Weekday = :monday, steps: List<Step> = [] }
Work is Json

live slot = storage.slot("work", Work {}, area: :session)

pub live latest = @slot.value

pub fn keep(work: Work) {
  if work != @latest { @slot.set(work) }
}
