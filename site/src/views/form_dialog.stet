// A form in a dialog. A click outside doesn't close it, since that would lose what's been typed.
import widgets/dialog
import ../forms/typed { Mistake }
import ../refusals
import ../rules/budget { Refusal, Draft }
import ../state

// `on.save` is sent the budget as it was when the form opened, to pass on to `state.change`. It's
// sent none if the person has chosen to replace another tab's change.
pub view FormDialog(
  title: Str,
  mistake: Mistake?,
  on.save: Draft?,
  on.close,
  children: view(),
  ...dialog,
) {
  var seen: Draft = state.budget

  <dialog.AlertDialog role="dialog" aria-label={title} on.close={on.close()} ...>
    <h2>{title}</h2>
    <form autocomplete="off" on.submit={on.save(@seen)}>
      children()
      <footer>
        if mistake is some(shown) {
          <p class="alert danger" role="alert">{shown.message}</p>
          if shown.can_insist {
            <button type="button" on.click={on.save(none)}>"Save anyway"</button>
          }
        }
        <button type="button" on.click={on.close()}>"Cancel"</button>
        <button class="primary">"Save"</button>
      </footer>
    </form>
  </dialog.AlertDialog>
}

// Says why a change was refused. `field` is the one to blame, unless another tab is.
pub fn explain(refusal: Refusal, field: Text? = none) -> Mistake {
  match refusal {
    :flawed(flaw) => Mistake { field, message: refusals.explain(flaw, state.budget.sources) }
    :changed_elsewhere => Mistake {
      message: "Another tab has changed this since you opened it, and saving would undo that. Cancel to keep its change.",
      can_insist: true,
    }
  }
}

// Moves the focus to the field that's wrong, and returns the mistake to show.
pub fn point_out(take mistake: Mistake) -> Mistake {
  if mistake.field is some(id) { Window.focus(id) }
  mistake
}
