// The saved plans, which every tab shares. Each is a record of its own, so that saving one never
// writes another.
import storage
import unicode
import extra/text_order
import widgets/dialog
import ./rules/plans { Refusal, SavedPlan, key_of, longest_name, most_plans, refusal_of }
import ./rules/step { Step }

live records = storage.records<SavedPlan>("plans", shows_notice: false)

pub live is_loading = @records.is_loading
pub live has_failed = @records.has_failed
pub live all = @records.all.values().sorted_by(plan => text_order.sort_key(plan.name))

pub type Outcome = saved | declined | refused(reason: Text)

// Another tab may alter the plans while she's being asked, so each answer is checked afresh.
pub fn save(name: Str, steps: [Step]) -> Outcome {
  if @records.is_unavailable { return :refused("This browser won't let the page store plans.") }
  if @is_loading { return :refused("Your plans are still loading. Try again in a moment.") }

  plan = SavedPlan { name: unicode.trim(name), steps }
  var agreed: SavedPlan? = none
  loop {
    if refusal_of(plan, @records.all) is some(refusal) { return :refused(refusal_text(refusal)) }
    taken = copy @records.all.get(key_of(plan.name)) else break
    if taken == agreed { break }
    is_sure = await dialog.confirm(
      "Replace “{taken.name}”?",
      detail: if agreed is none { "Your list will take the place of its changes." } else { altered_elsewhere },
      accept: "Replace",
      decline: "Keep it",
      is_destructive: true,
    )
    if not is_sure { return :declined }
    agreed = taken
  }

  @records.set(key_of(plan.name), plan)
  :saved
}

const altered_elsewhere = "Another tab has just changed this plan."

pub fn refusal_text(refusal: Refusal) -> Text {
  match refusal {
    :no_changes => "Your list is empty, so there's nothing to save. Make a change first."
    :no_name => "A plan needs a name."
    :long_name(length) =>
      "A name can have up to {longest_name} characters, and this has {length.with_commas()}."
    :reserved_name => "That name is reserved for a row of the comparison. Choose another."
    :no_room =>
      "You can keep only {most_plans} plans. Delete one first, or use its name to replace it."
  }
}
