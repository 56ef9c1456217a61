// The preview as the maintainer reads it.
import system
import ./names { Owner }
import ./preview { Change, Preview }
import ./rules { Mistake }

const causes_named = 10
const hex_digits = "0123456789abcdef"

// A change takes just one line, which begins with its file's name.
pub fn change_line(change: Change) -> Text {
  claim is_one_line(result)
  claim if is_ordinary(change.path) { result.bytes.starts_with(change.path.bytes + ": ".bytes) }

  "{printable(change.path)}: {owner_names(change.was)} -> {owner_names(change.now)}"
}

pub fn summary(preview: Preview) -> Text {
  "{preview.changes.size.with_noun("file", "files")} would change owners."
}

pub fn unowned_refusal(unowned: [Text]) -> Text {
  reason = "{unowned.size.with_noun("file", "files")} would have no owner"
  refusal(reason, unowned, path => printable(path))
}

pub fn mistakes_refusal(mistakes: [Mistake]) -> Text {
  reason = mistakes.size.with_noun("line has a mistake", "lines have mistakes")
  refusal(reason, mistakes, mistake_entry)
}

// Names only the first few causes, so that it doesn't push the list of changes off the screen.
fn refusal<T>(reason: Str, causes: [T], entry: fn(T) -> Text) -> Text {
  var text = "Can't save, because {reason}:"
  named = causes.first_items(causes_named)
  for cause in named { text.add("\n  {entry(cause)}") }
  if causes.size > named.size {
    text.add("\n  and {(causes.size - named.size).with_commas()} more")
  }

  text
}

fn mistake_entry(mistake: Mistake) -> Text {
  problem = match mistake.problem {
    :not_utf8 => "has text that isn't UTF-8"
    :not_a_name(word) => "\"{in_ascii(word)}\" isn't an owner's name"
  }

  "line {mistake.line_number}: {problem}"
}

// Escapes more than `printable` does, since a word may look just like a name and not be one.
fn in_ascii(word: Str) -> Text {
  var shown = ""
  for byte in word.bytes {
    match byte {
      '\\' => shown.add(`\\`)
      ' '..='~' => shown.push(byte)
      else => add_escape(edit shown, byte)
    }
  }

  shown
}

fn add_escape(edit shown: Text, byte: u8) {
  shown.add(`\x`)
  shown.push(hex_digits[byte / 16])
  shown.push(hex_digits[byte % 16])
}

fn owner_names(owners: Set<Owner>) -> Text {
  claim (result == "(no owner)") == owners.is_empty()
  claim is_one_line(result)

  if owners.is_empty() { "(no owner)" } else { owners.keys().sorted().join(" ") }
}

// Escapes whatever could forge a line of the list or control the terminal. Backslashes are doubled,
// so that two different names are never printed the same.
fn printable(name: Str) -> Text {
  claim is_one_line(result)
  claim if is_ordinary(name) { result == name }

  var shown = ""
  for char in name.chars {
    invariant is_one_line(shown)
    invariant if is_ordinary(name) { shown.bytes + _rest.bytes == name.bytes }

    if char == '\\' {
      shown.add(`\\`)
    } else if char.is_unsafe_to_print() {
      for byte in system.raw_name_bytes("{char}") { add_escape(edit shown, byte) }
    } else {
      shown.push_char(char)
    }
  }

  shown
}

// Whether the text has no line break, nor any other ASCII control character.
spec fn is_one_line(text: [u8]) -> Bool {
  every byte in text { byte >= ' ' and byte != 0x7f }
}

// Whether the name is printable ASCII with no backslash.
spec fn is_ordinary(name: [u8]) -> Bool {
  every byte in name { ' ' <= byte <= '~' and byte != '\\' }
}
