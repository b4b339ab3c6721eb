// The edits that she can make to her list of changes.
import widgets/toasts
import ../reasons
import ../rules/settings { Change }
import ../rules/step { Step }
import ./session

pub fn make(change: Change) {
  session.revise(study => {
    logged = study.day.yours.controller.decisions.size
    study.make(change)

    // The only decisions that a change of duty leads to are those that move the car's calls.
    heirs = study.day.yours.controller.decisions[logged..].map(decision => decision.choice.car)
    if change is :duty(car, _) and not heirs.is_empty() {
      toasts.show(reasons.handover_text(car, heirs))
    }
  })
}

pub fn undo(place: Int) {
  session.revise(study => study.replace_steps(study.steps[..place] + study.steps[place + 1..]))
}

pub fn undo_all() { session.revise(study => study.replace_steps([])) }

pub fn apply_from_start() {
  session.revise(study => study.replace_steps(study.steps_for_whole_day()))
}

pub fn open(steps: [Step]) { session.revise(study => study.open(steps)) }

pub fn bring_back() { session.revise(study => study.bring_back()) }
