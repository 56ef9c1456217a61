// The preview as the maintainer reads it.
import system
import ./preview { Change }

pub fn change_line(change: Change) -> Text {
  "{printable(change.path)}: {owner_names(change.was)} -> {owner_names(change.now)}"
}

fn owner_names(owners: Set<Text>) -> Text {
  if owners.is_empty() { "(no owner)" } else { printable(owners.keys().sorted().join(" ")) }
}

// Escapes whatever could forge a line of the list or control the terminal. Backslashes are doubled,
// so that two different names are never printed the same.
fn printable(name: Str) -> Text {
  var shown = ""
  for char in name.chars {
    if char == '\\' {
      shown.add(`\\`)
    } else if char.is_unsafe_to_print() {
      for byte in system.raw_name_bytes("{char}") { shown.add("\\x{byte.hex(2)}") }
    } else {
      shown.push_char(char)
    }
  }

  shown
}
