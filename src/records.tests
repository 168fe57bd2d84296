// Two names that a reader can't tell apart are one name.

fn every_char_where(is_wanted: fn(Char) -> Bool) -> List<Char> {
  var found = List<Char>()
  for code in 0..=0x10ffff {
    if Char.of(code) is some(char) and is_wanted(char) { found.push(char) }
  }

  found
}

test "any kind of space, in any amount, is one space" {
  for space in every_char_where(char => char.is_space()) {
    expect name_key("{space}Mill{space}Lane {space}End{space}") == name_key("Mill Lane End")
  }
}

test "a character that can't be seen makes no difference, wherever it is" {
  for unseen in every_char_where(unicode.is_default_ignorable) {
    expect name_key("{unseen}Mi{unseen}ll {unseen} Lane{unseen}") == name_key("Mill Lane")
  }
}

test "whatever is typed for an apostrophe is one" {
  expect name_key("Hiram{each("’", "‘", "ʼ", "`", "´", "′")}s") == name_key("Hiram's")
}

test "names that read differently stay apart" {
  names = ["Lamp 1 2", "Lamp 12", "Lamp 1-2", "Lamp 1.2", "Tŷ Gwyn", "Ty Gwyn", "Kings", "King's"]
  expect Set.of(names.map(name => name_key(name))).size == names.size
}
