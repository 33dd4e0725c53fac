// The button that fills a session's places, and the plan that it shows first.
import calls { Seen }
import time { Date }
import widgets/toasts
import ../../src/filling { Placement }
import ./parts { FormDialog }

// The plan is kept in a var, and doesn't follow the book, so that what's confirmed is what was
// read.
pub view FillButton(day: Date) {
  var plan: List<Placement>? = none
  var has_changed = false

  fn open() {
    @plan = await Server.filling.plan(day)
    @has_changed = false
  }

  fn confirm(shown: List<Placement>) {
    // allow(unchecked-edit): No refresh changes the plan that is shown.
    await Server.filling.carry_out(day, Seen.of(shown)) catch refusal {
      if refusal.code != "changed_elsewhere" { fail refusal }
      @plan = await Server.filling.plan(day)
      @has_changed = true
      return
    }

    @plan = none
    toasts.show("{shown.size.with_noun("learner is", "learners are")} seated.", kind: :success)
  }

  <button class="primary end" on.click={await open()}>"Fill the places"</button>
  if @plan is some(shown) {
    <FormDialog title="The plan for the places" on.close={@plan = none}>
      if @has_changed {
        <p class="alert warning" role="alert">
          "The plan has changed, so nothing was done. This is the new one."
        </p>
      }
      <PlanList plan={shown}/>
      <footer>
        <button autofocus on.click={@plan = none}>
          if shown.is_empty() { "Close" } else { "Cancel" }
        </button>
        if not shown.is_empty() {
          <button class="primary" on.click={await confirm(shown)}>"Confirm"</button>
        }
      </footer>
    </FormDialog>
  }
}

view PlanList(plan: [Placement]) {
  if plan.is_empty() {
    <p>"There's nothing to do: nobody is waiting for whom a mender is free."</p>
  }
  <ol class="roll placements">
    for it in plan {
      <li>
        <span class="person name">"{it.person} with {it.mender}, for {it.skill}"</span>
        <span class="badge" class.primary={it.is_new}>
          if it.is_new { "Invite and seat" } else { "Seat" }
        </span>
      </li>
    }
  </ol>
  if plan.any(it => it.is_new) {
    <small class="muted">
      "Those who are newly invited are emailed, if the book has an address."
    </small>
  }
}
