// The preview as the maintainer reads it.
import system
import ./preview { Change, Preview }

const unowned_files_named = 10
const nobody = "(no owner)"

pub fn change_line(change: Change) -> Text {
  "{printable(change.path)}: {owner_names(change.was)} -> {owner_names(change.now)}"
}

pub fn summary(preview: Preview) -> Text {
  "{preview.changes.size.with_noun("file", "files")} would change owners."
}

// Names only the first few files, so that it doesn't push the list of changes off the screen.
pub fn refusal(unowned: [Text]) -> Text {
  var text = "Can't save, because {unowned.size.with_noun("file", "files")} would have no owner:"
  named = unowned.first_items(unowned_files_named)
  for path in named { text.add("\n  {printable(path)}") }
  if unowned.size > named.size {
    text.add("\n  and {(unowned.size - named.size).with_commas()} more")
  }

  text
}

fn owner_names(owners: Set<Text>) -> Text {
  claim (result == "(no owner)") == owners.is_empty()

  if owners.is_empty() { return nobody }
  names = printable(owners.keys().sorted().join(" "))

  // Any word can be an owner, even these two.
  if names == nobody { `\x28no owner)` } else { names }
}

// Escapes whatever could forge a line of the list or control the terminal. Backslashes are doubled,
// so that two different names are never printed the same.
fn printable(name: Str) -> Text {
  var shown = ""
  for char in name.chars {
    if char == '\\' {
      shown.add(`\\`)
    } else if char.is_unsafe_to_print() {
      for byte in system.raw_name_bytes("{char}") { shown.add("\\x{byte.hex(2)}") }
    } else {
      shown.push_char(char)
    }
  }

  shown
}
