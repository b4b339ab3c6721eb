// The saved plans, with ways to add, open and delete them.
import icons { Icon }
import widgets/dialog
import widgets/toasts
import ../rules/plans { longest_name }
import ../state/edits
import ../state/saved_plans
import ../state/session

pub view PlanList() {
  var is_naming = false

  fn ask_for_name() {
    if session.study.steps.is_empty() {
      toasts.show(saved_plans.refusal_text(:no_changes), kind: :warning)
    } else {
      @is_naming = true
    }
  }

  <section id="plan-list" class="plan-list" tabindex="-1" aria-busy={saved_plans.is_loading}>
    <div class="heading">
      <h2>"Saved plans"</h2>
      <button class="small" on.click={ask_for_name()}>"Save as plan"</button>
    </div>
    if saved_plans.has_failed {
      <p class="alert danger" role="alert">
        "The browser couldn't store your plans, so what you last did to them will be lost when this tab closes."
      </p>
    }
    if saved_plans.all.is_empty() and not saved_plans.is_loading {
      <p class="muted">"None yet. Save your changes, to compare them with others over the week."</p>
    }
    <ul>
      for plan in saved_plans.all key plan.name {
        <li>
          <span class="plan-name">{plan.name}</span>
          <button
            class="small ghost"
            aria-label="Open {plan.name}"
            on.click={edits.open(plan.steps)}
          >
            "Open"
          </button>
          <button
            class="small ghost icon"
            aria-label="Delete {plan.name}"
            on.click={saved_plans.delete(plan.name)}
          >
            <Icon name={icons.trash_2}/>
          </button>
        </li>
      }
    </ul>
    if @is_naming { <NameDialog on.close={@is_naming = false}/> }
  </section>
}

view NameDialog(on.close) {
  var name = ""
  var problem: Text? = none

  action save() {
    skip if running

    match await saved_plans.save(@name, session.study.steps) {
      :saved => {
        on.close()
        Window.scroll_into_view("plan-list")
      }
      :declined => {}
      :refused(reason) => @problem = reason
    }
  }

  <dialog.Dialog aria-label="Save your changes as a plan" on.close={on.close()}>
    <form on.submit={save()}>
      <h2>"Save your changes as a plan"</h2>
      <label>
        "Name"
        <input
          autofocus
          autocomplete="off"
          aria-invalid={@problem is not none}
          value={edit @name}
          on.input={@problem = none}
        />
        <small>"Up to {longest_name} characters."</small>
      </label>
      if @problem is some(reason) { <p class="alert danger" role="alert">{reason}</p> }
      <footer>
        <button type="button" on.click={on.close()}>"Cancel"</button>
        <button class="primary">"Save"</button>
      </footer>
    </form>
  </dialog.Dialog>
}
