// How to reach a body, and what makes a contact acceptable. Any part may be blank. The types say
// what may be saved, and a contact that's entered also has to pass `Contact.check`.
import calls
import email { Email }

pub type Team = Text where it.char_count() <= 100, "Keep this to 100 characters."

// This is looser than `may_enter_phone`, since numbers were saved before that rule.
pub type Phone = Text
  where it.is_blank() or is_phone_number(it), "Enter one phone number, such as 01632 960123."

// Phone's message, for `may_enter_phone`. A `where` can't take a constant.
const phone_advice = "Enter one phone number, such as 01632 960123."

pub type EmailAddress = Text
  where it.is_blank() or Email.read(it.trim()) is not none,
    "Enter one email address, such as roads@example.gov.uk."

pub type Website = Text
  where it.is_blank() or is_web_address(it.trim()), "Enter an address that begins with https://."

pub data Contact {
  team: Team = "",
  phone: Phone = "",
  email: EmailAddress = "",
  website: Website = "",
}

fn is_phone_number(text: Str) -> Bool {
  text.size <= 30
    and text.bytes.count(byte => byte.is_digit()) >= 3
    and text.bytes.all(byte => byte is '0'..='9' | ' ' | '+' | '-' | '(' | ')')
}

fn is_web_address(text: Str) -> Bool {
  rest = text.strip_prefix("https://") else text.strip_prefix("http://") else return false
  rest.size <= 500 and rest.has('.') and not rest.has(' ')
}

expect is_phone_number(each("105", "01632 960123", "+44 (0)1632 960-123"))
expect not is_phone_number(each("12", "ring Dave", "01632 960123 or 960124"))
expect is_web_address(each("https://example.gov.uk/report?a=1", "http://example.org"))
expect not is_web_address(each("javascript:alert(1.0)", "example.org", "https://", "https://a b.c"))

// ## Entering one

// `phone_field` is where the form has the number. A correction gives the `saved_phone`, which may
// stay even if it breaks the rule. A contact that's wrong in both ways is refused for its length,
// unless `is_phone_first`.
pub fn Contact.check(self, phone_field: Str, saved_phone: Str = "", is_phone_first: Bool = false) {
  if is_phone_first { @check_phone(phone_field, saved_phone) }
  if not @is_short() {
    fail calls.invalid("That contact is too long. Remove the extra spaces.")
  }

  if not is_phone_first { @check_phone(phone_field, saved_phone) }
}

pub fn Contact.check_phone(self, field: Str, saved_phone: Str = "") {
  if @phone != saved_phone and not may_enter_phone(@phone) {
    fail calls.invalid(phone_advice, field: field)
  }
}

// The types don't limit the blanks around a part. Without those, the longest contact is about
// 1,200 bytes.
pub fn Contact.is_short(self) -> Bool {
  Contact { team, phone, email, website } = self  // A new part won't compile until it's listed.
  team.size + phone.size + email.size + website.size <= 2_000
}

// What to dial, or none if the number breaks the rule. It has 3 to 11 digits, where "+44" counts as
// a leading 0, and a 0 straight after that is left out. Another country's may have any length.
pub fn dialled(phone: Str) -> Text? {
  var bare = Text(phone)
  for mark in [" ", "-", "(", ")"] { bare = bare.replace(mark, "") }
  if bare.strip_prefix("+44") is some(rest) {
    national = rest.strip_prefix("0") else rest
    return if has_right_length("0{national}") { "+44{national}" } else { none }
  }

  is_abroad = bare.bytes is ['+', '1'..='9', ..]
  if is_abroad or has_right_length(bare) { phone } else { none }
}

// Three digits are enough, as in 101 or 105.
fn has_right_length(number: Str) -> Bool { 3 <= number.bytes.count(byte => byte.is_digit()) <= 11 }

pub fn may_enter_phone(phone: Str) -> Bool { phone.is_blank() or dialled(phone) is not none }

expect may_enter_phone(
  each("", " ", "101", "+44 10", "+44 (0)10", "01632 960123", "+44 01632 960123")
)

expect may_enter_phone(each("+353 1 555 0123", "+1 555 0123 555 0124"))

expect not may_enter_phone(
  each("+44 1", "+44 01", "01632 9601234", "+44 1632 9601234", "0044 1632 960123")
)

// Only one 0 is left out, and no country's code begins with one.
expect not may_enter_phone(each("+44 (0) 01632 960123", "+01632 960123 (9-5)"))

// ## Showing one

// Fills in what's blank from `usual`.
pub fn Contact.over(self, usual: Contact) -> Contact {
  claim is_filled_in(result, self, usual)

  Contact {
    team: if @team.is_blank() { usual.team } else { @team },
    phone: if @phone.is_blank() { usual.phone } else { @phone },
    email: if @email.is_blank() { usual.email } else { @email },
    website: if @website.is_blank() { usual.website } else { @website },
  }
}

// Each part of `shown` is the one that was given, unless that's blank.
pub spec fn is_filled_in(shown: Contact, given: Contact, usual: Contact) -> Bool {
  Contact { team, phone, email, website } = shown  // A new part won't compile until it's listed.
  is_preferred(team, given.team, usual.team)
    and is_preferred(phone, given.phone, usual.phone)
    and is_preferred(email, given.email, usual.email)
    and is_preferred(website, given.website, usual.website)
}

spec fn is_preferred(shown: Str, given: Str, usual: Str) -> Bool {
  if given.is_blank() { shown == usual } else { shown == given }
}

pub fn Contact.parts(self) -> List<Text> {
  [@team, @phone, @email, @website].filter(part => not part.is_blank())
}

// The one way of getting in touch to show where there's only room for one.
pub fn Contact.quickest(self) -> Text {
  if not @phone.is_blank() { @phone } else if not @email.is_blank() { @email } else { @website }
}
