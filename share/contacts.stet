// How to reach a body. Any part may be blank.
import calls
import email { Email }

pub type Team = Text where it.char_count() <= 100, "Keep this to 100 characters."

// Any number that may have been saved. One that's entered also has to pass `dialling.check`.
pub type Phone = Text
  where it.is_blank() or is_phone_number(it), "Enter one phone number, such as 01632 960123."

pub type EmailAddress = Text
  where it.is_blank() or Email.read(it.trim()) is not none,
    "Enter one email address, such as roads@example.gov.uk."

pub type Website = Text
  where it.is_blank() or is_web_address(it.trim()), "Enter an address that begins with https://."

pub data Contact {
  team: Team = "",
  phone: Phone = "",
  email: EmailAddress = "",
  website: Website = "",
}

// The types above don't limit the blanks around a part. Without those, the longest contact is about
// 1,200 bytes.
pub fn Contact.is_short(self) -> Bool {
  Contact { team, phone, email, website } = self  // A new part won't compile until it's listed.
  team.size + phone.size + email.size + website.size <= 2_000
}

pub fn Contact.check_is_short(self) {
  if not @is_short() {
    fail calls.invalid("That contact is too long. Remove the extra spaces.")
  }
}

// Fills in what's blank from `usual`.
pub fn Contact.over(self, usual: Contact) -> Contact {
  claim is_filled_in(result, self, usual)

  Contact {
    team: if @team.is_blank() { usual.team } else { @team },
    phone: if @phone.is_blank() { usual.phone } else { @phone },
    email: if @email.is_blank() { usual.email } else { @email },
    website: if @website.is_blank() { usual.website } else { @website },
  }
}

// Each part of `shown` is the one that was given, unless that's blank.
pub spec fn is_filled_in(shown: Contact, given: Contact, usual: Contact) -> Bool {
  Contact { team, phone, email, website } = shown  // A new part won't compile until it's listed.
  is_preferred(team, given.team, usual.team)
    and is_preferred(phone, given.phone, usual.phone)
    and is_preferred(email, given.email, usual.email)
    and is_preferred(website, given.website, usual.website)
}

spec fn is_preferred(shown: Str, given: Str, usual: Str) -> Bool {
  if given.is_blank() { shown == usual } else { shown == given }
}

pub fn Contact.parts(self) -> List<Text> {
  [@team, @phone, @email, @website].filter(part => not part.is_blank())
}

// The one way of getting in touch to show where there's only room for one.
pub fn Contact.quickest(self) -> Text {
  if not @phone.is_blank() { @phone } else if not @email.is_blank() { @email } else { @website }
}

fn is_phone_number(text: Str) -> Bool {
  text.size <= 30
    and text.bytes.count(byte => byte.is_digit()) >= 3
    and text.bytes.all(byte => byte is '0'..='9' | ' ' | '+' | '-' | '(' | ')')
}

fn is_web_address(text: Str) -> Bool {
  rest = text.strip_prefix("https://") else text.strip_prefix("http://") else return false
  rest.size <= 500 and rest.has('.') and not rest.has(' ')
}

expect is_phone_number(each("105", "01632 960123", "+44 (0)1632 960-123"))
expect not is_phone_number(each("12", "ring Dave", "01632 960123 or 960124"))
expect is_web_address(each("https://example.gov.uk/report?a=1", "http://example.org"))
expect not is_web_address(each("javascript:alert(1.0)", "example.org", "https://", "https://a b.c"))
