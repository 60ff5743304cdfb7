// A form in a dialog. A click outside doesn't close it, since that would lose what's been typed.
import widgets/dialog
import ../forms/typed { Mistake }

pub view FormDialog(title: Str, mistake: Mistake?, on.save, on.close, children: view(), ...dialog) {
  <dialog.AlertDialog role="dialog" aria-label={title} on.close={on.close()} ...>
    <h2>{title}</h2>
    <form autocomplete="off" on.submit={on.save()}>
      children()
      <footer>
        if mistake is some(shown) { <p class="alert danger" role="alert">{shown.message}</p> }
        <button type="button" on.click={on.close()}>"Cancel"</button>
        <button class="primary">"Save"</button>
      </footer>
    </form>
  </dialog.AlertDialog>
}

// Moves the focus to the field that's wrong, and returns the mistake to show.
pub fn point_out(take mistake: Mistake) -> Mistake {
  if mistake.field is some(id) { Window.focus(id) }
  mistake
}
