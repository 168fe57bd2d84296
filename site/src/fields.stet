// The fields that the forms share. If what's typed is refused, Stet puts the reason after the
// label, inside the div.
import widgets/dialog

pub view Field(label: Str, hint: Str = "", ...input) {
  <div class="field">
    <label>{label} <input .../></label>
    if not hint.is_empty() { <small>{hint}</small> }
  </div>
}

pub view FormDialog(title: Str, on.close, children: view()) {
  // A stray click outside mustn't close a half-filled form.
  <dialog.AlertDialog class="form-dialog" aria-label={title} on.close={on.close()}>
    <h2>{title}</h2>
    children()
  </dialog.AlertDialog>
}

pub view FormButtons(submit: Str, on.cancel) {
  <footer>
    <button class="primary">{submit}</button>
    <button type="button" class="ghost" on.click={on.cancel()}>"Cancel"</button>
  </footer>
}
