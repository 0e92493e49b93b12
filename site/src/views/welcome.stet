// What a newcomer sees: a note that this is an example, and then the steps to their own plan.
import icons { Icon }
import ../files/file_menu
import ../rules/fleet { Fleet }
import ../state/saving
import ../state/stored
import ./screens { Screen }

pub view ExampleNotice() {
  if stored.is_unreadable {
    <div class="alert warning notice" role="alert">
      <p>"What this browser had saved can't be read. Open a saved copy if you have one."</p>
      <button class="small" on.click={file_menu.download_unread_work()}>
        "Download what was saved"
      </button>
    </div>
  }
  if stored.is_example {
    <div class="alert primary notice screen-only">
      <p>
        "This is a made-up company. Try another budget, promise someone a laptop, or exclude them."
      </p>
      <button class="small primary" on.click={file_menu.start_afresh()}>
        "Plan for your own fleet"
      </button>
    </div>
  }
}

// This is printed too, so that a purchase list with made-up prices says so.
pub view LeftoversNotice() {
  if not stored.has_unchecked_leftovers { return }
  <div class="alert warning notice" role="status">
    <p>
      "The roles, models, budget and technicians came from the made-up example, and need checking."
    </p>
    <button
      class="small"
      aria-label="Dismiss the notice about the example"
      on.click={saving.save(now => now.with_notice_dismissed())}
    >
      "Dismiss"
    </button>
  </div>
}

table Step | title: Str          | about: Str                                     | screen: Screen {
  roles    | "Enter the roles"   | "What's the least that each job needs?"        | :roles
  models   | "Enter the models"  | "What could you buy, and for how much?"        | :models
  people   | "Enter the people"  | "Add them one by one, or paste a spreadsheet." | :people
  laptops  | "Enter the laptops" | "Who has what, and what's in stock?"           | :laptops
}

fn Step.is_begun(self, fleet: Fleet) -> Bool {
  match self {
    :roles => not fleet.roles.is_empty()
    :models => not fleet.models.is_empty()
    :people => not fleet.people.is_empty()
    :laptops => not fleet.laptops.is_empty()
  }
}

pub view FirstSteps() {
  <section class="stack">
    <hgroup>
      <h1>"Make each new laptop help several people"</h1>
      <p>"Enter your fleet, and then set a budget here. Nothing leaves this browser."</p>
    </hgroup>
    <div class="steps">
      for step in Step.all {
        <button class="plain step" aria-label={step.title} on.click={screens.show(step.screen)}>
          <span class="ordinal">
            if step.is_begun(stored.fleet) {
              <Icon name={icons.check}/>
            } else {
              "{Int(step) + 1}"
            }
          </span>
          <b>{step.title}</b>
          <span class="muted">{step.about}</span>
        </button>
      }
    </div>
  </section>
}
