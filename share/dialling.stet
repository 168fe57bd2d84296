// The rule for a phone number, wherever one is entered or made into a button.
import calls

// What to dial, or none if the number breaks the rule. It has 3 to 11 digits, where "+44" counts as
// a leading 0, and a 0 straight after that is left out. Another country's may have any length.
pub fn dialled(phone: Str) -> Text? {
  var bare = Text(phone)
  for mark in [" ", "-", "(", ")"] { bare = bare.replace(mark, "") }
  if bare.strip_prefix("+44") is some(rest) {
    national = rest.strip_prefix("0") else rest
    return if has_right_length("0{national}") { "+44{national}" } else { none }
  }

  is_abroad = bare.bytes is ['+', '1'..='9', ..]
  if is_abroad or has_right_length(bare) { phone } else { none }
}

// Three digits are enough, as in 101 or 105.
fn has_right_length(number: Str) -> Bool { 3 <= number.bytes.count(byte => byte.is_digit()) <= 11 }

pub fn may_enter(phone: Str) -> Bool { phone.is_blank() or dialled(phone) is not none }

// `field` is where the form has the number.
pub fn check(phone: Str, field: Str) {
  if not may_enter(phone) {
    fail calls.invalid("Enter one phone number, such as 01632 960123.", field: field)
  }
}

expect may_enter(each("", " ", "101", "+44 10", "+44 (0)10", "01632 960123", "+44 01632 960123"))
expect may_enter(each("+353 1 555 0123", "+1 555 0123 555 0124"))

expect not may_enter(
  each("+44 1", "+44 01", "01632 9601234", "+44 1632 9601234", "0044 1632 960123")
)

// Only one 0 is left out, and no country's code begins with one.
expect not may_enter(each("+44 (0) 01632 960123", "+01632 960123 (9-5)"))
