// The saved plans, which every tab shares. Each is a record of its own, so that saving one never
// writes another.
import storage
import unicode
import extra/text_order
import widgets/dialog
import ../rules/plans { Refusal, SavedPlan, key_of, longest_name, most_plans, refusal_of }
import ../rules/step { Step }

live records = storage.records<SavedPlan>("plans", shows_notice: false)

pub live is_loading = @records.is_loading
pub live has_failed = @records.has_failed
pub live all = @records.all.values().sorted_by(plan => text_order.sort_key(plan.name))

pub type Outcome = saved | declined | refused(reason: Text)

pub fn save(name: Str, steps: [Step]) -> Outcome {
  if @records.is_unavailable {
    return :refused("This browser won't let the page store plans.")
  }

  if @is_loading {
    return :refused("Your plans are still loading. Try again in a moment.")
  }

  plan = SavedPlan { name: unicode.trim(name), steps }
  key = key_of(plan.name)
  if refusal_of(plan, @records.all) is some(refusal) { return :refused(refusal_text(refusal)) }
  if not await may_lose(key, "Replace", "Your list will take its place.") { return :declined }

  // Another tab may have used up the room while she was being asked.
  if refusal_of(plan, @records.all) is some(refusal) { return :refused(refusal_text(refusal)) }
  @records.set(key, plan)
  :saved
}

pub action delete(name: Text) {
  skip if running

  key = key_of(name)
  if await may_lose(key, "Delete", "It will go from every tab. Your list stays as it is.") {
    @records.remove(key)
  }
}

// Whether she agrees to lose the plan that has this key, if there is one. Her answer is about the
// plan as it was when she was asked, so she's asked again if another tab has changed it since.
fn may_lose(key: Str, verb: Str, detail: Str) -> Bool {
  var agreed: SavedPlan? = none
  loop {
    plan = copy @records.all.get(key) else return true
    if plan == agreed { return true }

    is_sure = await dialog.confirm(
      "{verb} “{plan.name}”?",
      detail: if agreed is none { detail } else { "Another tab has just changed this plan." },
      accept: verb,
      decline: "Keep it",
      is_destructive: true,
    )
    if not is_sure { return false }
    agreed = plan
  }
}

pub fn refusal_text(refusal: Refusal) -> Text {
  match refusal {
    :no_changes => "Your list is empty, so there's nothing to save. Make a change first."
    :no_name => "A plan needs a name."
    :long_name(length) =>
      "A name can have up to {longest_name} characters, and this has {length.with_commas()}."
    :reserved_name => "That name is reserved for a row of the comparison. Choose another."
    :no_room =>
      "You can keep only {most_plans} plans. Delete one first, or use its name to replace it."
  }
}
