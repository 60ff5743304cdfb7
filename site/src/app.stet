// An uncertainty budget for a microphone's calibration.
import ./state
import ./views/budget_table { BudgetTable }
import ./wording

view Page() {
  <main class="page">
    <h1>{state.budget.title}</h1>
    <section class="panel">
      <h2>"Budget at {wording.hertz(state.current.frequency)}"</h2>
      <BudgetTable combination={state.current}/>
    </section>
  </main>
}
