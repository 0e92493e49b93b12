// Draws each chain as a line that runs from a purchase, through people, to stock or retirement.
import avatar { Avatar }
import icons { Icon }
import text_search
import ../planner/chains { Chain, Link, chains_of }
import ../reports/outcomes
import ../reports/words
import ../rules/decisions
import ../rules/fit
import ../rules/fleet { Fleet }
import ../rules/ids { LaptopId }
import ../rules/plan { Plan }
import ../rules/records { Source }
import ../state/saving
import ./dialogs

pub view ChainList(plan: Plan) {
  var search = ""
  live all = chains_of(plan.fleet, plan.moves)

  if @all.is_empty() { return }
  <section class="stack">
    <header class="heading">
      <hgroup>
        <h2>{@all.size.with_noun("chain", "chains")}</h2>
        <p>
          "Each old laptop is wiped before it moves on. Choose a person to pin a promise or to exclude them."
        </p>
      </hgroup>
      <input
        type="search"
        aria-label="Find in the chains"
        placeholder="Find a person, role or tag"
        value={edit @search}
      />
    </header>
    <div class="chains">
      for index, chain in @all if mentions(plan.fleet, chain, @search) key chain.links[0].person {
        <ChainCard plan={plan} chain={chain} number={index + 1}/>
      }
    </div>
    if not @all.any(chain => mentions(plan.fleet, chain, @search)) {
      <p class="empty">"No chain has “{@search}” in it."</p>
    }
  </section>
}

fn mentions(fleet: Fleet, chain: Chain, search: Str) -> Bool {
  chain.links.any(link => {
    person = fleet.people[link.person]
    old_laptop = link.hands_in.map(id => words.laptop_name(fleet, :used(id))) else ""
    texts = [
      person.name,
      fleet.roles[person.role].name,
      words.laptop_name(fleet, link.gets),
      old_laptop,
    ]
    texts.any(text => text_search.contains(text, search.trim()))
  })
}

view ChainCard(plan: Plan, chain: Chain, number: Int) {
  first = chain.links[0].gets
  paid = plan.bought.first_where(laptop => laptop.person == chain.links[0].person)?.price

  <article class="chain" class.single={chain.links.size == 1} aria-label="Chain {number}">
    <header>
      <h3>"Chain {number}"</h3>
      <span class="muted">{chain.links.size.with_noun("person", "people")}</span>
      <PinButton plan={plan} chain={chain} number={number}/>
    </header>
    <ol>
      <li class={if first is :new(_) { "is-new" } else { "is-reused" }}>
        <div class="stop terminus">
          if first is :new(_) {
            <span class="mark"><Icon name={icons.shopping_cart}/></span>
            <b>{words.money(plan.fleet, paid else fit.price_of(plan.fleet, first))}</b>
            if paid is not none { <small>"Bought"</small> }
          } else {
            <span class="mark"><Icon name={icons.archive}/></span>
            <b>"Stock"</b>
            if first is :used(id) and plan.fleet.laptops[id].is_wiped {
              <small>"Already wiped"</small>
            }
          }
        </div>
      </li>
      for link in chain.links key link.person { <Handover plan={plan} link={link}/> }
      if chain.links.last()?.hands_in is some(laptop) { <Ending plan={plan} laptop={laptop}/> }
    </ol>
  </article>
}

view PinButton(plan: Plan, chain: Chain, number: Int) {
  is_pinned = decisions.is_pinned(plan.fleet, chain.moves())
  verb = if is_pinned { "Unpin" } else { "Pin" }

  <button
    class="ghost small end"
    aria-label="{verb} chain {number}"
    on.click={set_pinned(plan, chain, not is_pinned)}
  >
    <Icon name={if is_pinned { icons.pin_off } else { icons.pin }}/>
    {verb}
  </button>
}

fn set_pinned(plan: Plan, chain: Chain, is_pinned: Bool) {
  saving.edit_fleet_as_offered(plan, fleet => if is_pinned {
    decisions.pin(edit fleet, chain.moves())
  } else {
    decisions.unpin(edit fleet, chain.moves())
  })
}

view Handover(plan: Plan, link: Link) {
  person = plan.fleet.people[link.person]

  <li class={if link.gets is :new(_) { "is-new" } else { "is-reused" }}>
    <Arrow fleet={plan.fleet} source={link.gets}/>
    <button
      class="plain stop"
      aria-label="Open {person.name}"
      on.click={dialogs.open(:details(link.person))}
    >
      <Avatar name={person.name}/>
      <b>{person.name}</b>
      <small>{plan.fleet.roles[person.role].name}</small>
      if outcomes.handover_date(plan, link.person) is some(day) {
        <small>{words.short_date(day)}</small>
      }
      if plan.progress.handed.has(link.person) {
        <span class="badge success done"><Icon name={icons.check}/>"Done"</span>
      }
      <span class="flags">
        if person.standing.is_promise() {
          <span class="badge primary" data-tip="Promised"><Icon name={icons.pin}/></span>
        }
        if person.is_urgent { <span class="badge danger">"Urgent"</span> }
      </span>
    </button>
  </li>
}

view Ending(plan: Plan, laptop: LaptopId) {
  <li class="is-fine ending">
    <Arrow fleet={plan.fleet} source={:used(laptop)}/>
    <div class="stop terminus">
      if plan.fate(laptop) == :retired {
        <span class="mark"><Icon name={icons.recycle}/></span>
        <small>"Retired"</small>
      } else {
        <span class="mark"><Icon name={icons.archive}/></span>
        <small>"To stock"</small>
      }
    </div>
  </li>
}

view Arrow(fleet: Fleet, source: Source) {
  <div class="arrow">
    <span>{words.model_name(fleet, source)}</span>
    <small>
      if source is :used(id) { {fleet.laptops[id].tag} } else { "new" }
    </small>
  </div>
}
