// The top of a thing's page: whom to contact, or why there's nobody yet.
import ../../src/listings { Listing, Responsible }
import ./contact_links { ContactLinks }
import ./dates
import ./wording { status_label, status_meaning, status_tone }

pub view ContactPanel(listing: Listing) {
  <div class="answer tone-{status_tone(listing.status)}">
    if listing.responsible is some(responsible) {
      <ResponsibleBody responsible={responsible}/>
    } else {
      <p class="eyebrow">"No contact yet"</p>
      <h2>{status_label(listing.status)}</h2>
      <p>{status_meaning(listing.status)}</p>
    }
  </div>
}

view ResponsibleBody(responsible: Responsible) {
  <p class="eyebrow">"This is the job of"</p>
  <h2>{responsible.name}</h2>
  <p>
    "They accepted it on {dates.written(responsible.since)}."
    if not responsible.contact.team.is_blank() { " Ask for: {responsible.contact.team}." }
    if not responsible.reference.is_blank() { " Quote their reference {responsible.reference}." }
  </p>
  if responsible.contact.quickest().is_blank() {
    <p>"The parish hasn't yet added a phone number, email address or web page for them."</p>
  }
  <ContactLinks contact={responsible.contact}/>
}
