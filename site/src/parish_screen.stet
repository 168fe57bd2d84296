// Where the clerk says which parish this is.
import editing { Draft }
import widgets/toasts
import ../../src/account
import ../../src/parish
import ./fields { Field }
import ./layout { Shell }

view ParishScreen() at "/parish" in Shell {
  live me = await Server.account.me()
  live details = await Server.parish.details()
  var draft = Draft.of(@details)

  <title>"The parish"</title>
  <hgroup>
    <h1>"The parish"</h1>
    <p>"Residents see these at the foot of every page."</p>
  </hgroup>
  if @me?.role is not some(:clerk) {
    <p class="empty">"Only the clerk can change the parish's details."</p>
    return
  }
  <form
    class="card short-form"
    edits={edit @draft}
    key={1}
    on.submit={
      await Server.parish.save(form)
      toasts.show("Saved.", kind: :success)
    }
  >
    <Field
      label="Parish name"
      hint="Just the place, such as Plumstead Episcopi."
      value={edit @draft.name}
    />
    <Field label="Clerk's phone" type="tel" value={edit @draft.phone}/>
    <Field label="Clerk's email" inputmode="email" value={edit @draft.email}/>
    <footer><button class="primary">"Save"</button></footer>
  </form>
}
