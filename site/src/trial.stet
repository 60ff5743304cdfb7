// The cut that someone is trying out. It's never saved, and never changes the budget's own tables.
import ./advice { Prospect }
import ./rules/cut { Cut, Trial }
import ./selection
import ./state

var chosen: Trial? = none

pub live prospects = advice.prospects(selection.current, state.budget)

// If the chosen source doesn't apply at this frequency, the best one that does is shown, uncut.
live chosen_prospect = @prospects.first_where(it => @chosen?.source_id == it.id())

pub live prospect: Prospect? = if @chosen_prospect is some(found) {
  found
} else {
  @prospects.first()
}

pub live cut: Cut = if @chosen_prospect is none { 0 } else { @chosen?.percent() else 0 }

pub live shown = Trial(@prospect?.id() else 0, @cut)

pub fn try_cut(source_id: Int, percent: Cut) { @chosen = Trial(source_id, percent) }

pub fn end() { @chosen = none }

// Once an improvement has been entered, the cut mustn't be taken off a second time.
task end_when_the_budget_changes {
  restart on state.budget

  end()
}
