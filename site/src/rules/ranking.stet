// Which lists the comparison has, and the order that they come in.
import extra/text_order
import ./plans { SavedPlan, unchanged_name, working_name }
import ./step { Step }
import ./waits { Period }
import ./week { DayRun, Week, week_of }

// A list that has a row in the comparison: the empty one, a saved plan's, or her own.
pub data NamedList { name: Text, steps: List<Step> }

pub fn lists_to_compare(saved: [SavedPlan], working: [Step]) -> List<NamedList> {
  spec is_new = working.size > 0 and every plan in saved { plan.steps != working }
  claim result.size == 1 + saved.size + (if is_new { 1 } else { 0 })
  claim result[0].name == "Unchanged" and result[0].steps.is_empty()
  claim every i, plan in saved {
    result[1 + i].name == plan.name and result[1 + i].steps == plan.steps
  }

  claim if is_new { result[1 + saved.size].name == "Your changes" }
  claim if is_new { result[1 + saved.size].steps == working }

  var lists: List<NamedList> = [NamedList { name: unchanged_name, steps: [] }]
  lists.append(saved.map(plan => NamedList { name: plan.name, steps: plan.steps }))
  if not lists.any(list => list.steps == working) {
    lists.push(NamedList { name: working_name, steps: working })
  }

  lists
}

// `week` is none until the list has been run.
pub data Row { name: Text, steps: List<Step>, week: Week? }

// No plan has an empty list.
pub fn Row.is_unchanged(self) -> Bool { @steps.is_empty() }

pub fn rows_for(lists: [NamedList], period: Period, runs: [DayRun]) -> List<Row> {
  ranked(lists.map(it => Row {
    name: it.name,
    steps: it.steps,
    week: week_of(it.steps, period, runs),
  }))
}

// Every row has the same trips, so the totals of their waits are in the order of their averages.
fn ranked(rows: [Row]) -> List<Row> {
  claim is_permutation(result, rows)
  claim every later in 0..result.size {
    every earlier in 0..later { not beats(result[later], result[earlier]) }
  }

  rows.sorted_by(
    row => (
      row.week is none,
      row.week?.total.complaints else 0,
      row.week?.total.total_wait else 0,
      not row.is_unchanged(),
      text_order.sort_key(row.name),
    )
  )
}

// This leaves out the names, which decide the rest.
spec fn beats(a: Row, b: Row) -> Bool {
  ours = a.week else return false
  theirs = b.week else return true
  if ours.total.complaints != theirs.total.complaints {
    return ours.total.complaints < theirs.total.complaints
  }

  if ours.total.total_wait != theirs.total.total_wait {
    return ours.total.total_wait < theirs.total.total_wait
  }

  a.steps.is_empty() and not b.steps.is_empty()
}
