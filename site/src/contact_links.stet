// The buttons that ring, email or open the web page of a body or the clerk.
import icons { Icon }
import ../../share/contacts { Contact, dialled }
import ../../share/typing { as_seen }

pub view ContactLinks(contact: Contact) {
  <div class="row contact-links">
    if not contact.phone.is_blank() { <PhoneLink phone={contact.phone}/> }
    if not contact.email.is_blank() {
      <a class="button" href="mailto:{contact.email.trim()}">
        <Icon name={icons.mail}/>{contact.email}
      </a>
    }
    if not contact.website.is_blank() { <WebLink address={as_seen(contact.website)}/> }
  </div>
}

// A number that was saved before the rule, and breaks it, would ring someone else.
view PhoneLink(phone: Str) {
  if dialled(phone) is some(number) and Href.tel(number) is some(href) {
    <a class="button" href={href}><Icon name={icons.phone}/>{phone}</a>
  } else {
    <span>{phone}</span>
  }
}

// The address is spelled out on paper, and wherever a slip in it means that it can't be a link.
view WebLink(address: Str) {
  link = safe_href(address)

  if link is some(href) {
    <a class="button no-print" href={href} rel="noreferrer">
      <Icon name={icons.external_link}/>"Report it online"
    </a>
  }
  <span class.print-only={link is not none}>"Their web page is {address}"</span>
}
