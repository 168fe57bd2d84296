// Text that's pasted from a letter or a web page has characters that nobody would type.
import unicode

// The text as a reader sees it: nothing that's invisible, and one plain space between words.
pub fn as_seen(text: Str) -> Text {
  var visible = ""
  for char in text.chars {
    if not unicode.is_default_ignorable(char) { visible.push_char(char) }
  }

  unicode.words(visible).join(" ")
}

// For comparing names. A phone types a curly apostrophe where a keyboard types a straight one.
pub fn straightened(text: Str) -> Text {
  var straight = as_seen(text)
  for apostrophe in ["’", "‘", "ʼ", "`", "´", "′"] { straight = straight.replace(apostrophe, "'") }
  straight
}
