// The forms that add a body and correct one.
import calls
import editing { Draft }
import ../../share/contacts { Contact }
import ../../src/bodies { BodyCard }
import ../../src/records { BodyDetails }
import ./fields { Field, FormButtons, FormDialog }

pub view NewBodyDialog(on.close) {
  var draft = Draft<BodyDetails>.blank()

  <FormDialog title="Add a body" on.close={on.close()}>
    <form
      edits={edit @draft}
      key={1}
      on.submit={
        _ = await Server.bodies.add(form)
        form.reset()
        on.close()
      }
    >
      <BodyFields body={edit @draft}/>
      <FormButtons submit="Add" on.cancel={on.close()}/>
    </form>
  </FormDialog>
}

pub view EditBodyDialog(body: BodyCard, on.close) {
  var draft = Draft.of(body.details)
  live decision = calls.deciding_on(body.details)

  <FormDialog title="Edit this body" on.close={on.close()}>
    <form
      edits={edit @draft}
      key={body.id}
      on.submit={
        await Server.bodies.correct(body.id, form)
        on.close()
      }
    >
      if not body.may_rename {
        <p class="alert">
          "Someone else's entry names this body, so only the clerk can change its name."
        </p>
      }
      <BodyFields
        body={edit @draft}
        fixed_name={if body.may_rename { none } else { body.details.name }}
      />
      if body.may_remove {
        <p class="muted">
          "No entry names this body. "
          <button
            type="button"
            class="link danger"
            on.click={await Server.bodies.remove(body.id, @decision.seen)}
          >
            "Remove it"
          </button>
        </p>
      }
      <FormButtons submit="Save" on.cancel={on.close()}/>
    </form>
  </FormDialog>
}

// `fixed_name` is the name if it's left to the clerk. If it was changed before that happened, it
// can still be typed back.
view BodyFields(edit body: Draft<BodyDetails>, fixed_name: Str? = none) {
  <Field
    label="Name"
    hint="A council, a company, a trust or a landowner."
    value={edit @body.name}
    readonly={fixed_name == @body.name.text()}
    required
    autofocus
  />
  <p class="muted">"Residents are given these details when this body alone accepts a job."</p>
  <ContactFields contact={edit @body.contact}/>
}

pub view ContactFields(edit contact: Draft<Contact>) {
  <div class="field-pairs">
    <Field label="Team or person" value={edit @contact.team} autocomplete="off"/>
    <Field label="Phone" type="tel" value={edit @contact.phone} autocomplete="off"/>
    <Field label="Email" inputmode="email" value={edit @contact.email} autocomplete="off"/>
    <Field
      label="Web page for reports"
      inputmode="url"
      value={edit @contact.website}
      autocomplete="off"
    />
  </div>
}
