import icons { Icon }
import site
import widgets/tooltips
import ./state
import ./views/chain_list { ChainList }
import ./views/decisions { Decisions, UnkeptPromises }
import ./views/dialogs { OpenDialog }
import ./views/summary { Summary }
import ./views/waiting { WaitingList }

const config = site.Config { base: "./" }

view Page() {
  <div class="app">
    <header class="top">
      <div class="name"><Icon name={icons.laptop}/>"Hand-Me-Down Chains"</div>
    </header>
    <main class="screen" aria-busy={state.is_planning}>
      if state.answer is :ready(proposal) {
        <UnkeptPromises plan={proposal.plan}/>
        <Summary plan={proposal.plan} helped_without_chains={proposal.helped_without_chains}/>
        <Decisions/>
        <ChainList plan={proposal.plan}/>
        <WaitingList plan={proposal.plan}/>
      }
    </main>
    <OpenDialog/>
    <tooltips.Tooltips/>
  </div>
}
