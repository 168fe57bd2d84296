// The top of a thing's page: whom to contact, or why there's nobody yet.
import icons { Icon }
import ../../share/contacts { Contact }
import ../../share/dialling
import ../../share/typing { as_seen }
import ../../src/listings { Listing, Responsible }
import ./dates
import ./wording { status_label, status_meaning, status_tone }

pub view Answer(listing: Listing) {
  <div class="answer tone-{status_tone(listing.status)}">
    if listing.responsible is some(responsible) {
      <ResponsibleBody responsible={responsible}/>
    } else {
      <p class="eyebrow">"No contact yet"</p>
      <h2>{status_label(listing.status)}</h2>
      <p>{status_meaning(listing.status)}</p>
    }
  </div>
}

view ResponsibleBody(responsible: Responsible) {
  <p class="eyebrow">"This is the job of"</p>
  <h2>{responsible.name}</h2>
  <p>
    "They accepted it on {dates.written(responsible.since)}."
    if not responsible.contact.team.is_blank() { " Ask for: {responsible.contact.team}." }
    if not responsible.reference.is_blank() { " Quote their reference {responsible.reference}." }
  </p>
  if responsible.contact.quickest().is_blank() {
    <p>"The parish hasn't yet added a phone number, email address or web page for them."</p>
  }
  <ContactLinks contact={responsible.contact}/>
}

pub view ContactLinks(contact: Contact) {
  <div class="row contact-links">
    if not contact.phone.is_blank() { <PhoneLink phone={contact.phone}/> }
    if not contact.email.is_blank() {
      <a class="button" href="mailto:{contact.email.trim()}">
        <Icon name={icons.mail}/>{contact.email}
      </a>
    }
    if not contact.website.is_blank() { <WebLink address={as_seen(contact.website)}/> }
  </div>
}

// A number that was saved before the rule, and breaks it, would ring someone else.
view PhoneLink(phone: Str) {
  if dialling.dialled(phone) is some(number) and Href.tel(number) is some(href) {
    <a class="button" href={href}><Icon name={icons.phone}/>{phone}</a>
  } else {
    <span>{phone}</span>
  }
}

// The address is spelled out on paper, and wherever a slip in it means that it can't be a link.
view WebLink(address: Str) {
  link = safe_href(address)

  if link is some(href) {
    <a class="button no-print" href={href} rel="noreferrer">
      <Icon name={icons.external_link}/>"Report it online"
    </a>
  }
  <span class.print-only={link is not none}>"Their web page is {address}"</span>
}
