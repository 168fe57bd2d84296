// A drafted letter to edit and send from one's own email. The app sends nothing to a body itself.
import icons { Icon }
import web
import widgets/toasts
import ../../src/account { Me }
import ../../src/entries
import ../../src/listings { Listing }
import ../../src/next_steps { Step }
import ../../src/parish
import ./fields { FormDialog }
import ./letters
import ./wording { joined }

// A screen keeps its own copy, so that someone else's change can't swap the addressees meanwhile.
pub data Errand { thing: Listing, step: Step }

pub view LetterDialog(errand: Errand, on.close) {
  live me = Server.account.me()
  live parish = Server.parish.details()

  <FormDialog
    title="Write to {joined(errand.step.to.map(body => body.name))}"
    on.close={on.close()}
  >
    if @me is some(some(me)) and @parish is some(parish) {
      <Letter errand={errand} signature={signature(me, parish.name)} on.close={on.close()}/>
    }
  </FormDialog>
}

fn signature(me: Me, parish_name: Str) -> Text {
  office = if me.role is :clerk { "Clerk" } else { "Councillor" }
  council = "{parish_name.trim()} Parish Council"
  "{me.name}\n{office}, {council.trim()}"
}

view Letter(errand: Errand, signature: Str, on.close) {
  var text = letters.text(errand.step, errand.thing.details, signature)
  live unreachable = errand.step.to.filter(body => body.email.is_blank()).map(body => body.name)

  <form
    on.submit={
      await Server.entries.record_asking(errand.thing.id, errand.step.to.map(body => body.id))
      toasts.show("Recorded as asked today.", kind: :success)
      on.close()
    }
  >
    <textarea class="letter" aria-label="Letter" value={edit @text}></textarea>
    if not @unreachable.is_empty() {
      <p class="alert warning">"The address book has no email for {joined(@unreachable)}."</p>
    }
    <div class="row">
      <a class="button" href={mail_link(errand, @text)}>
        <Icon name={icons.mail}/>"Open in your email"
      </a>
      <button
        type="button"
        on.click={
          if await Clipboard.write(@text) {
            toasts.show("Copied.")
          } else {
            toasts.show(
              "The browser wouldn't copy it. Select the text and copy that.",
              kind: :error,
            )
          }
        }
      >
        <Icon name={icons.clipboard}/>"Copy"
      </button>
    </div>
    <footer>
      <button class="primary">"I've sent it"</button>
      <button type="button" class="ghost" on.click={on.close()}>"Not now"</button>
    </footer>
  </form>
}

fn mail_link(errand: Errand, text: Str) -> Href? {
  addresses = errand.step.to.map(body => body.email).filter(address => not address.is_blank())
  blank = try safe_href("mailto:{addresses.map(escaped).join(",")}")
  with_subject = web.with_query_param(blank, "subject", letters.subject(errand.thing.details))
  web.with_query_param(with_subject, "body", text.replace("\n", "\r\n"))
}

// An Href escapes what's put in its holes, but it has no way to take a list.
fn escaped(address: Text) -> Text {
  link: Href = "mailto:{address}"
  "{link}".replace("mailto:", "")
}
