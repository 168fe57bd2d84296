// The forms that add a thing and correct one.
import editing { Draft }
import router
import ../../share/kinds { Kind }
import ../../src/records { ThingDetails, ThingId }
import ../../src/things
import ./fields { Field, FormButtons, FormDialog }

pub view NewThingDialog(on.close) {
  var draft = Draft<ThingDetails>.blank().preset((edit new) => new.kind.set(:lamp))

  <FormDialog title="Add a thing" on.close={on.close()}>
    <form
      edits={edit @draft}
      key={1}
      on.submit={
        id = await Server.things.add(form)
        router.push("/things/{Int(id)}")
      }
    >
      <ThingFields thing={edit @draft}/>
      <FormButtons submit="Add" on.cancel={on.close()}/>
    </form>
  </FormDialog>
}

pub view EditThingDialog(id: ThingId, details: ThingDetails, may_rename: Bool, on.close) {
  var draft = Draft.of(details)

  <FormDialog title="Edit this thing" on.close={on.close()}>
    <form
      edits={edit @draft}
      key={id}
      on.submit={
        await Server.things.correct(id, form)
        on.close()
      }
    >
      if not may_rename {
        <p class="alert">
          "Someone else has recorded an entry about this, so only the clerk can change its name or place."
        </p>
      }
      <ThingFields thing={edit @draft} fixed={if may_rename { none } else { details }}/>
      <FormButtons submit="Save" on.cancel={on.close()}/>
    </form>
  </FormDialog>
}

// `fixed` has the name and the place if they're left to the clerk. One that was changed before that
// happened can still be typed back.
view ThingFields(edit thing: Draft<ThingDetails>, fixed: ThingDetails? = none) {
  <Field
    label="What is it?"
    hint="As a resident would say it, such as “Lamp outside the Post Office”."
    value={edit @thing.name}
    readonly={fixed?.name == @thing.name.text()}
    required
    autofocus
  />
  <label>
    "Kind"
    <select value={edit @thing.kind}>
      for kind in Kind.all { <option value={kind.name}>{kind.label}</option> }
    </select>
  </label>
  <Field
    label="Where is it?"
    hint="The road, a landmark, and any number that's painted on it."
    value={edit @thing.place}
    readonly={fixed?.place == @thing.place.text()}
  />
}
