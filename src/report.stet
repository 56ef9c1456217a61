// The preview as the maintainer reads it.
import system
import ./names { Owner }
import ./preview { Change, Preview }

const unowned_files_named = 10
const hex_digits = "0123456789abcdef"
const nobody = "(no owner)"

// A change takes just one line, which begins with its file's name.
pub fn change_line(change: Change) -> Text {
  claim is_one_line(result)
  claim if is_ordinary(change.path) { result.bytes.starts_with(change.path.bytes + ": ".bytes) }

  "{printable(change.path)}: {owner_names(change.was)} -> {owner_names(change.now)}"
}

pub fn summary(preview: Preview) -> Text {
  "{preview.changes.size.with_noun("file", "files")} would change owners."
}

// Names only the first few files, so that it doesn't push the list of changes off the screen.
pub fn refusal(unowned: [Text]) -> Text {
  var text = "Can't save, because {unowned.size.with_noun("file", "files")} would have no owner:"
  named = unowned.first_items(unowned_files_named)
  for path in named { text.add("\n  {printable(path)}") }
  if unowned.size > named.size {
    text.add("\n  and {(unowned.size - named.size).with_commas()} more")
  }

  text
}

fn owner_names(owners: Set<Owner>) -> Text {
  claim (result == "(no owner)") == owners.is_empty()
  claim is_one_line(result)

  if owners.is_empty() { return nobody }
  names = printable(owners.keys().sorted().join(" "))

  // Any word can be an owner, even these two.
  if names == nobody { `\x28no owner)` } else { names }
}

// Escapes whatever could forge a line of the list or control the terminal. Backslashes are doubled,
// so that two different names are never printed the same.
fn printable(name: Str) -> Text {
  claim is_one_line(result)
  claim if is_ordinary(name) { result == name }

  var shown = ""
  for char in name.chars {
    invariant is_one_line(shown)
    invariant if is_ordinary(name) { shown.bytes + _rest.bytes == name.bytes }

    if char == '\\' {
      shown.add(`\\`)
    } else if char.is_unsafe_to_print() {
      for byte in system.raw_name_bytes("{char}") {
        shown.add(`\x`)
        shown.push(hex_digits[byte / 16])
        shown.push(hex_digits[byte % 16])
      }
    } else {
      shown.push_char(char)
    }
  }

  shown
}

// Whether the text has no line break, nor any other ASCII control character.
spec fn is_one_line(text: [u8]) -> Bool {
  every byte in text { byte >= ' ' and byte != 0x7f }
}

// Whether the name is printable ASCII with no backslash.
spec fn is_ordinary(name: [u8]) -> Bool {
  every byte in name { ' ' <= byte <= '~' and byte != '\\' }
}
