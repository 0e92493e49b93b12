// A bar for each of several budgets, to show what more or less money would do.
import locale
import worker
import ../planner/budgets { Trial, try_budgets }
import ../reports/outcomes
import ../reports/words
import ../rules/plan { Plan }
import ../state/saving

pub view BudgetChart(plan: Plan) {
  var trials = List<Trial>()
  var is_trying = true
  live in_need = outcomes.people_in_need(plan).size

  task run_trials {
    restart on plan

    @is_trying = true
    shown = copy plan
    @trials = (await worker.run(() => try_budgets(shown))) else try_budgets(shown)
    @is_trying = false
  }

  if @in_need == 0 { return }
  <section class="card stack screen-only">
    <header class="heading">
      <hgroup>
        <h2>"What another budget would do"</h2>
        <p>"People helped, out of {@in_need}. Choose a bar to plan with that budget."</p>
      </hgroup>
      if @is_trying {
        <span class="planning muted"><span class="spinner"></span>"Trying budgets…"</span>
      }
      <ul class="legend">
        <li class="is-new">"Without hand-me-downs"</li>
        <li class="is-reused">"Added by passing laptops along"</li>
      </ul>
    </header>
    <div class="bars">
      for trial in @trials key trial.budget.units {
        <Bar plan={plan} trial={trial} in_need={@in_need}/>
      }
    </div>
  </section>
}

view Bar(plan: Plan, trial: Trial, in_need: Int) {
  currency = plan.fleet.policy.currency.code
  is_present = trial.budget == plan.fleet.policy.budget

  <button
    class="plain trial"
    aria-label="{words.money(plan.fleet, trial.budget)} helps {trial.helped}"
    aria-pressed={is_present}
    data-tip="{trial.helped} helped, or {trial.helped_without_chains} without hand-me-downs"
    on.click={saving.edit_fleet(fleet => fleet.policy.budget = trial.budget)}
  >
    if is_present { <span class="present">"Now"</span> }
    <span class="bar is-reused" style.height="{percent(trial.helped, in_need)}%">
      <b>{trial.helped}</b>
      <span
        class="base is-new"
        style.height="{percent(trial.helped_without_chains, trial.helped)}%"
      ></span>
    </span>
    <small>{locale.money(trial.budget, currency, compact: true)}</small>
  </button>
}

fn percent(part: Int, whole: Int) -> Int { min(100, 100 * part / max(1, whole)) }
