// The fields that the forms share. If what's typed is refused, Stet puts the reason after the
// label, inside the div.

pub view Field(label: Str, hint: Str = "", ...input) {
  <div class="field">
    <label>{label} <input .../></label>
    if not hint.is_empty() { <small>{hint}</small> }
  </div>
}
