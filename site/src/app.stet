// An uncertainty budget for a microphone's calibration.
import widgets/tabs
import ./state
import ./views/budget_table { BudgetTable }
import ./views/spectrum { Spectrum }
import ./views/what_if { WhatIf }
import ./wording

view Page() {
  <main class="page">
    <h1>{state.budget.title}</h1>
    <Spectrum/>
    <tabs.Panel id="frequencies" class="pair">
      <section class="panel">
        <h2>"Budget at {wording.hertz(state.current.frequency)}"</h2>
        <BudgetTable combination={state.current}/>
      </section>
      <WhatIf/>
    </tabs.Panel>
  </main>
}
