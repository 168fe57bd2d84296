// Choosing a body in a form, and adding one that isn't listed without leaving that form.
import editing { Draft }
import ../../src/bodies
import ../../src/records { BodyId }
import ./body_forms { NewBodyDialog }
import ./fields { FormDialog }

// A FormDialog whose form has a BodySelect. The dialog for a new body is drawn beside it, since the
// form would otherwise hear what's typed there.
pub view BodyChoiceDialog(title: Str, on.close, content: view(body_adder)) {
  live adder = body_adder()

  <FormDialog title={title} on.close={on.close()}>content(@adder)</FormDialog>
  if @adder.is_open { <NewBodyDialog on.close={@adder.close()}/> }
}

// How a BodySelect asks its dialog to add a body.
pub helper body_adder() {
  pub var is_open = false

  pub fn open() { @is_open = true }

  pub fn close() { @is_open = false }
}

pub view BodySelect(label: Str, edit body: Draft<BodyId>, adder: body_adder) {
  live known = Server.bodies.list()

  <div class="field">
    <label>
      {label}
      <select value={edit @body} required>
        <option value="">"Choose a body"</option>
        for card in @known else [] {
          <option value="{Int(card.id)}">{card.details.name}</option>
        }
      </select>
    </label>
    <button type="button" class="link small" on.click={adder.open()}>
      "Not listed? Add a body"
    </button>
  </div>
}
