// Asking before Escape discards a form.
import widgets/dialog

// The form tells this of its `on.input` and its `on.keydown`.
pub helper discard_guard() {
  var is_begun = false

  pub fn hear_input() { @is_begun = true }

  // A date field has no input to tell of until it's whole, so a digit counts too.
  pub fn hear_key(key: Str) {
    if key.to_int() is not none { @is_begun = true }
  }

  pub fn may_discard() -> Bool {
    if not @is_begun { return true }
    await dialog.confirm(
      "Discard what you've entered?",
      accept: "Discard",
      decline: "Keep it",
      is_destructive: true,
    )
  }
}
