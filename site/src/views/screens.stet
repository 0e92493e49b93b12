// The row of tabs, and the screen that each one shows.
import widgets/tabs
import ../editors/laptops { LaptopsScreen }
import ../editors/models { ModelsScreen }
import ../editors/people { PeopleScreen }
import ../editors/roles { RolesScreen }
import ../editors/settings { SettingsScreen }
import ../proposal { Proposal }
import ../state/planning
import ./budget_chart { BudgetChart }
import ./chain_list { ChainList }
import ./decisions { Decisions, UnkeptPromises }
import ./purchase_list { PurchaseList }
import ./summary { Summary }
import ./waiting { WaitingList }
import ./welcome { ExampleNotice, FirstSteps, LeftoversNotice }
import ./work_sheets { WorkSheets }

pub table Screen | label: Str {
  chains         | "Chains"
  purchases      | "Purchases"
  sheets         | "Work sheets"
  people         | "People"
  laptops        | "Laptops"
  roles          | "Roles"
  models         | "Models"
  settings       | "Time and settings"
}

var shown = Screen.chains

pub fn show(screen: Screen) { @shown = screen }

pub view ScreenTabs() {
  <tabs.Tabs
    id="screens"
    aria-label="Screens"
    items={Screen.all}
    selected={@shown}
    on.select={show(value)}
  >
    view label(screen) { {screen.label} }
  </tabs.Tabs>
}

pub view ShownScreen() {
  <tabs.Panel id="screens" class="screen">
    match @shown {
      :chains => <WithPlan content={ChainsScreen}/>
      :purchases => <WithPlan content={PurchasesScreen}/>
      :sheets => <WithPlan content={SheetsScreen}/>
      :people => <PeopleScreen/>
      :laptops => <LaptopsScreen/>
      :roles => <RolesScreen/>
      :models => <ModelsScreen/>
      :settings => <SettingsScreen/>
    }
  </tabs.Panel>
}

view WithPlan(content: view(Proposal)) {
  <LeftoversNotice/>
  match planning.answer {
    :pending => <p class="empty">"Working out a plan…"</p>
    :no_time(minutes) => <div class="alert danger notice" role="alert">
      <p>"There's no plan, because no technician's day has room for a {minutes}-minute job."</p>
      <button class="small" on.click={show(:settings)}>"Change the hours"</button>
    </div>
    :ready(proposal) => {
      <UnkeptPromises plan={proposal.plan}/>
      content(proposal)
    }
  }
}

view ChainsScreen(proposal: Proposal) {
  <ExampleNotice/>
  if proposal.plan.fleet.people.is_empty() {
    <FirstSteps/>
    return
  }

  <Summary plan={proposal.plan} helped_without_chains={proposal.helped_without_chains}/>
  <Decisions/>
  <ChainList plan={proposal.plan}/>
  <WaitingList plan={proposal.plan}/>
}

view PurchasesScreen(proposal: Proposal) {
  <PurchaseList plan={proposal.plan}/>
  <BudgetChart plan={proposal.plan}/>
}

view SheetsScreen(proposal: Proposal) { <WorkSheets plan={proposal.plan}/> }
