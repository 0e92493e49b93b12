// The top of the first screen: how many people the plan helps, and the budget that decides it.
import ../reports/outcomes { Outcome }
import ../reports/words
import ../rules/plan { Plan, cost_of }
import ../state/saving
import ../state/stored

pub view Summary(plan: Plan, helped_without_chains: Int) {
  live in_need = outcomes.people_in_need(plan)
  live helped = @in_need.count(((_, outcome)) => outcome is :new | :reused)
  live bought = plan.bought.size + plan.to_buy.size

  <section class="summary">
    <div class="stack">
      <hgroup>
        <h1>{headline(@bought, @helped, @in_need.size)}</h1>
        if @helped > helped_without_chains {
          <p>
            "Without passing old laptops along, the same budget would help {helped_without_chains}."
          </p>
        }
        if not plan.jobs.is_empty() { <p class="jobs-done">{jobs_done(plan)}</p> }
      </hgroup>
      <div class="crowd" aria-hidden="true">
        for (id, outcome) in @in_need key id {
          <span
            class="figure is-{outcome.name}"
            data-tip="{plan.fleet.people[id].name}: {outcome.label}"
          ></span>
        }
      </div>
      <div class="key">
        <ul class="legend">
          for outcome in Outcome.all {
            count = @in_need.count(((_, theirs)) => theirs == outcome)
            if count > 0 {
              <li class="is-{outcome.name}">"{outcome.label} " <b>{count}</b></li>
            }
          }
        </ul>
        if @in_need.any(((_, outcome)) => outcome == :waiting) {
          <a href="#waiting">"See who is waiting, and why"</a>
        }
      </div>
    </div>
    <Figures plan={plan}/>
  </section>
}

fn headline(bought: Int, helped: Int, in_need: Int) -> Text {
  share = "{helped} of {in_need.with_noun("person", "people")}"
  match bought {
    _ if in_need == 0 => "Everyone has the laptop that they need"
    0 => "Buying nothing helps {share}"
    1 => "1 new laptop helps {share}"
    else => "{bought} new laptops help {share}"
  }
}

fn jobs_done(plan: Plan) -> Text {
  done = plan.progress.done.size
  verb = if done == 1 or plan.jobs.size == 1 { "is" } else { "are" }
  "{done} of {plan.jobs.size.with_noun("job", "jobs")} {verb} done."
}

view Figures(plan: Plan) {
  live days = outcomes.days_of(plan)

  <div class="figures">
    <label for="budget">"Budget"</label>
    <div class="input">
      <input
        id="budget"
        inputmode="decimal"
        required
        value={stored.fleet.policy.budget}
        on.change={saving.edit_fleet(fleet => fleet.policy.budget = value)}
      />
      <span>{stored.fleet.policy.currency.code}</span>
    </div>
    <dl>
      <dt>"Spent"</dt>
      if plan.bought.is_empty() {
        <dd>{words.money(plan.fleet, plan.cost())}</dd>
      } else {
        <dd>{words.money(plan.fleet, plan.progress.spent())}</dd>
        <dt>"Still to buy"</dt>
        <dd>{words.money(plan.fleet, cost_of(plan.fleet, plan.to_buy))}</dd>
      }
      <dt>"Left over"</dt>
      <dd>{words.money(plan.fleet, plan.fleet.policy.budget - plan.cost())}</dd>
      if @days.last() is some(last_day) {
        <dt>"Working days"</dt>
        <dd>{@days.size}</dd>
        <dt>"Finished on"</dt>
        <dd>{words.short_date(plan.fleet.workshop.date_of(last_day))}</dd>
      }
    </dl>
  </div>
}
