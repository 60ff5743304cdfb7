// The warning of sources that the latest edit left out of the frequencies that it added.
import ./rules/dropout { Dropout }
import ./state { Event }

pub var dropouts = List<Dropout>()

pub fn dismiss() { @dropouts.clear() }

pub fn follow(event: Event) {
  match event {
    :edited(before, _) => if before != state.budget {
      @dropouts = dropout.dropouts(state.budget, before.frequencies)
    }

    // Only an edit adds frequencies. Another budget's sources were never meant for the last one's.
    :opened(_) | :undone_or_redone | :saved_elsewhere => dismiss()
  }
}
