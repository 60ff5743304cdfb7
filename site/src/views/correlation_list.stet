// The pairs of sources that move together.
import ../state
import ../wording
import ./correlation_dialog { CorrelationDialog }
import ./swatch { Swatch }

pub view CorrelationList() {
  var is_editing = false

  <section class="panel">
    <header>
      <h2>"Correlations"</h2>
      <button disabled={state.budget.sources.size < 2} on.click={@is_editing = true}>
        "Edit correlations"
      </button>
    </header>
    if state.budget.correlations.is_empty() {
      <p class="muted">"Every source is taken to be independent of the others."</p>
    }
    <ul>
      for i, pair in state.budget.correlations key i {
        <li class="correlation">
          <div>
            <Member id={pair.first}/><span class="sr-only">" with "</span><Member id={pair.second}/>
          </div>
          <b>"r = {wording.signed(pair.coefficient)}"</b>
        </li>
      }
    </ul>
  </section>
  if @is_editing { <CorrelationDialog on.close={@is_editing = false}/> }
}

view Member(id: Int) {
  source = state.budget.source(id) else return

  <span class="member"><Swatch id={id}/>{source.name}</span>
}
