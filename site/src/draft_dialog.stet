// A draft to edit and send from one's own email. The app sends nothing to a body itself.
import icons { Icon }
import web
import widgets/toasts
import ../../src/account { Me }
import ../../src/entries
import ../../src/listings { Listing }
import ../../src/next_steps { Step }
import ../../src/parish
import ./fields { FormDialog }
import ./draft_text
import ./paper { OnPaper }
import ./wording { joined }

// A screen keeps its own copy, so that someone else's change can't swap the addressees meanwhile.
pub data Errand { thing: Listing, step: Step }

pub view DraftDialog(errand: Errand, is_printable: Bool = true, on.close) {
  live envelope = Envelope {
    to: errand.step.to.map(body => (body.name, body.email)),
    subject: draft_text.subject(errand.thing.details),
  }

  <FormDialog
    title="Write to {joined(errand.step.to.map(body => body.name))}"
    on.close={on.close()}
  >
    <Signed>
      view draft(signature) {
        <DraftForm
          envelope={@envelope}
          drafted={draft_text.text(errand.step, errand.thing.details, signature)}
          is_printable={is_printable}
          on.sent={
            await Server.entries.record_asking(errand.thing.id, errand.step.to.map(body => body.id))
            toasts.show("Recorded as asked today.", kind: :success)
            on.close()
          }
          on.close={on.close()}
        />
      }
    </Signed>
  </FormDialog>
}

// Draws a draft once it's known how the writer signs it.
pub view Signed(draft: view(Text)) {
  live me = Server.account.me()
  live parish = Server.parish.details()

  if @me is some(some(me)) and @parish is some(parish) { draft(signature(me, parish.name)) }
}

fn signature(me: Me, parish_name: Str) -> Text {
  office = if me.role is :clerk { "Clerk" } else { "Councillor" }
  council = "{parish_name.trim()} Parish Council"
  "{me.name}\n{office}, {council.trim()}"
}

// `to` has each addressee's name and email.
pub data Envelope { to: List<(Text, Text)>, subject: Text }

pub view DraftForm(
  envelope: Envelope,
  drafted: Str,
  is_printable: Bool = true,
  on.sent,
  on.close,
  children: view() = view() {},
) {
  var text = Text(drafted)
  live unreachable = envelope.to.filter(((_, email)) => email.is_blank()).map(((name, _)) => name)

  <form on.submit={await on.sent()}>
    <textarea class="letter" aria-label="Letter" value={edit @text}></textarea>
    if is_printable { <OnPaper text={@text}/> }
    if not @unreachable.is_empty() {
      <p class="alert warning">"The address book has no email for {joined(@unreachable)}."</p>
    }
    children()
    <div class="row">
      <a class="button" href={mail_link(envelope, @text)}>
        <Icon name={icons.mail}/>"Open in your email"
      </a>
      <button
        type="button"
        on.click={
          if await Clipboard.write(@text) {
            toasts.show("Copied.")
          } else {
            toasts.show(
              "The browser wouldn't copy it. Select the text and copy that.",
              kind: :error,
            )
          }
        }
      >
        <Icon name={icons.clipboard}/>"Copy"
      </button>
    </div>
    <footer>
      <button class="primary">"I've sent it"</button>
      <button type="button" class="ghost" on.click={on.close()}>"Not now"</button>
    </footer>
  </form>
}

fn mail_link(envelope: Envelope, text: Str) -> Href? {
  addresses = envelope.to.map(((_, email)) => email).filter(address => not address.is_blank())
  blank = try safe_href("mailto:{addresses.map(escaped).join(",")}")
  with_subject = web.with_query_param(blank, "subject", envelope.subject)
  web.with_query_param(with_subject, "body", text.replace("\n", "\r\n"))
}

// An Href escapes what's put in its holes, but it has no way to take a list.
fn escaped(address: Text) -> Text {
  link: Href = "mailto:{address}"
  "{link}".replace("mailto:", "")
}
