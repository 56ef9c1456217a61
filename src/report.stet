// The preview as the maintainer reads it.
import system
import ./causes { Cause }
import ./names { Owner }
import ./preview { Change, Preview }
import ./rules { Mistake }
import ./tallies { Tally }
import ./tree { RawPath }
import ./unused { UnusedRule, Warning }

const entries_shown = 10
const owners_shown = 3
const hex_digits = "0123456789abcdef"

// A change takes just one line, which begins with its file's name.
pub fn change_line(change: Change) -> Text {
  claim is_one_line(result)
  claim if is_ordinary(change.path) { result.bytes.starts_with(change.path + ": ".bytes) }

  "{printable(change.path)}: {owner_names(change.was)} -> {owner_names(change.now)}"
}

// All that comes between the list and the question. Its first line is the count of changed files.
pub fn footer(preview: Preview, mistakes: [Mistake]) -> Text {
  var sections: List<Text> = [summary(preview)]
  if preview.warning.count > 0 { sections.push(unused_warning(preview.warning)) }
  sections.append(refusals(mistakes, preview.unowned))
  sections.join("\n")
}

pub fn refusals(mistakes: [Mistake], unowned: [RawPath]) -> List<Text> {
  var sections = List<Text>()
  if not mistakes.is_empty() { sections.push(mistakes_refusal(mistakes)) }
  if not unowned.is_empty() { sections.push(unowned_refusal(unowned)) }
  sections
}

// The count of changed files, and then their causes.
fn summary(preview: Preview) -> Text {
  heading = "{preview.changes.size.with_noun("file", "files")} would change owners."
  causes = tallies.by_cause(preview.changes)
  text = section(heading, causes, cause_entry)
  if causes.size <= entries_shown { return text }

  other_files = causes[entries_shown..].sum(tally => tally.file_count)
  "{text}, for {other_files.with_noun("file", "files")}"
}

fn cause_entry(tally: Tally) -> Text {
  Cause { kind, source } = tally.cause
  "{kind.name} line {source.line_number} {quoted(source.written)}: "
    + "{tally.file_count.with_noun("file", "files")}, "
    + "lost by {top_owners(tally.lost)}, gained by {top_owners(tally.gained)}"
}

fn top_owners(file_counts: Map<Owner, Int>) -> Text {
  owners = tallies.ranked(file_counts)
  if owners.is_empty() { return "nobody" }

  named = owners.first_items(owners_shown).join(" ")
  if owners.size > owners_shown { "{named} {and_more(owners.size - owners_shown)}" } else { named }
}

fn unused_warning(warning: Warning) -> Text {
  heading = "Warning: {warning.count.with_noun("rule", "rules")} would be unused:"
  counted_section(heading, warning.named, warning.count, unused_entry)
}

fn unused_entry(rule: UnusedRule) -> Text {
  reason = match rule.reason {
    :no_match(none) => "matches no file"
    :no_match(some(suggestion)) => "matches no file, but {quoted(suggestion)} would"
    :overridden(path, line) => "is always overridden, as for {printable(path)} by line {line}"
  }

  "line {rule.source.line_number}: {quoted(rule.source.written)} {reason}"
}

fn unowned_refusal(unowned: [RawPath]) -> Text {
  reason = "{unowned.size.with_noun("file", "files")} would have no owner"
  section("Can't save, because {reason}:", unowned, path => printable(path))
}

fn mistakes_refusal(mistakes: [Mistake]) -> Text {
  reason = mistakes.size.with_noun("line has a mistake", "lines have mistakes")
  section("Can't save, because {reason}:", mistakes, mistake_entry)
}

// Names only the first few items, so that it doesn't push the list of changes off the screen.
fn section<T>(heading: Str, items: [T], entry: fn(T) -> Text) -> Text {
  counted_section(heading, items.first_items(entries_shown), items.size, entry)
}

fn counted_section<T>(heading: Str, named: [T], count: Int, entry: fn(T) -> Text) -> Text {
  var text = copy heading
  for item in named { text.add("\n  {entry(item)}") }
  if count > named.size { text.add("\n  {and_more(count - named.size)}") }
  text
}

fn and_more(count: Int) -> Text { "and {count.with_commas()} more" }

fn mistake_entry(mistake: Mistake) -> Text {
  problem = match mistake.problem {
    :not_utf8 => "has text that isn't UTF-8"
    :not_a_name(word) => "{quoted(word)} isn't an owner's name"
  }

  "line {mistake.line_number}: {problem}"
}

fn quoted(word: Str) -> Text { "\"{in_ascii(word)}\"" }

// Escapes more than `printable` does, since a word may look just like a name and not be one.
fn in_ascii(word: Str) -> Text {
  var shown = ""
  for byte in word.bytes {
    match byte {
      '\\' => shown.add(`\\`)
      ' '..='~' => shown.push(byte)
      else => add_escape(edit shown, byte)
    }
  }

  shown
}

fn add_escape(edit shown: Text, byte: u8) {
  shown.add(`\x`)
  shown.push(hex_digits[byte / 16])
  shown.push(hex_digits[byte % 16])
}

fn owner_names(owners: Set<Owner>) -> Text {
  claim (result == "(no owner)") == owners.is_empty()
  claim is_one_line(result)

  if owners.is_empty() { "(no owner)" } else { owners.keys().sorted().join(" ") }
}

// Escapes whatever could forge a line of the list or control the terminal. Backslashes are doubled,
// so that two different names are never printed the same.
fn printable(name: RawPath) -> Text {
  claim is_one_line(result)
  claim if is_ordinary(name) { result.bytes == name }

  var shown = ""
  for char in system.decode_file_name(name).chars {
    invariant if is_ordinary(name) { shown.bytes + _rest.bytes == name }

    if char == '\\' {
      shown.add(`\\`)
    } else if char.is_unsafe_to_print() {
      for byte in system.raw_name_bytes("{char}") { add_escape(edit shown, byte) }
    } else {
      shown.push_char(char)
    }
  }

  shown
}

// Whether the text has no line break, nor any other ASCII control character.
spec fn is_one_line(text: [u8]) -> Bool {
  every byte in text { byte >= ' ' and byte != 0x7f }
}

// Whether the name is printable ASCII with no backslash.
spec fn is_ordinary(name: [u8]) -> Bool {
  every byte in name { ' ' <= byte <= '~' and byte != '\\' }
}
