// A phone types a curly apostrophe where a keyboard types a straight one.
pub fn straightened(text: Str) -> Text { text.replace("’", "'") }
