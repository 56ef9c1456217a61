// The preview as the maintainer reads it.
import system
import ./causes { Cause }
import ./names { Owner }
import ./preview { Change, Preview }
import ./rules { Mistake }
import ./sections { and_more, max_named }
import ./tallies { Tally }
import ./tree { RawPath }
import ./unused { UnusedRule, Warning }

const owners_shown = 3
const hex_digits = "0123456789abcdef"

// A change takes just one line, which begins with its file's name.
pub fn change_line(change: Change) -> Text {
  claim is_one_line(result)
  claim if is_ordinary(change.path) { result.bytes.starts_with(change.path + ": ".bytes) }

  "{printable(change.path)}: {owner_names(change.was)} -> {owner_names(change.now)}"
}

// All that comes between the list and the question.
pub data Footer {
  count: Text,        // the line that counts the changed files
  notes: List<Text>,  // the lines of the causes, the warning and the refusals
}

pub fn Footer.of(preview: Preview, mistakes: [Mistake]) -> Footer {
  Footer {
    count: "{preview.changes.size.with_noun("file", "files")} would change owners.",
    notes: cause_lines(preview.changes)
      + unused_warning(preview.warning)
      + refusals(mistakes, preview.unowned),
  }
}

pub fn Footer.joined(self) -> Text { ([@count] + @notes).join("\n") }

// Returns no lines if the edit can be saved.
pub fn refusals(mistakes: [Mistake], unowned: [RawPath]) -> List<Text> {
  mistakes_refusal(mistakes) + unowned_refusal(unowned)
}

fn cause_lines(changes: [Change]) -> List<Text> {
  causes = tallies.by_cause(changes)
  named = causes.first_items(max_named)
  others = causes[named.size..]
  other_files = others.sum(tally => tally.file_count).with_noun("file", "files")
  sections.lines(named.map(cause_entry), others.size, remark: ", for {other_files}")
}

fn cause_entry(tally: Tally) -> Text {
  Cause { kind, source } = tally.cause
  "{kind.name} line {source.line_number} {quoted(source.written)}: "
    + "{tally.file_count.with_noun("file", "files")}, "
    + "lost by {top_owners(tally.lost)}, gained by {top_owners(tally.gained)}"
}

fn top_owners(file_counts: Map<Owner, Int>) -> Text {
  owners = tallies.ranked(file_counts)
  if owners.is_empty() { return "nobody" }

  named = owners.first_items(owners_shown).join(" ")
  if owners.size > owners_shown { "{named} {and_more(owners.size - owners_shown)}" } else { named }
}

fn unused_warning(warning: Warning) -> List<Text> {
  if warning.count == 0 { return [] }
  heading = "Warning: {warning.count.with_noun("rule", "rules")} would be unused:"
  [heading] + sections.lines(warning.named.map(unused_entry), warning.count - warning.named.size)
}

fn unused_entry(rule: UnusedRule) -> Text {
  reason = match rule.reason {
    :no_match(none) => "matches no file"
    :no_match(some(suggestion)) => "matches no file, but {quoted(suggestion)} would"
    :overridden(path, line) => "is always overridden, as for {printable(path)} by line {line}"
  }

  "line {rule.source.line_number}: {quoted(rule.source.written)} {reason}"
}

fn unowned_refusal(unowned: [RawPath]) -> List<Text> {
  if unowned.is_empty() { return [] }
  reason = "{unowned.size.with_noun("file", "files")} would have no owner"
  ["Can't save, because {reason}:"] + sections.entries(unowned, printable)
}

fn mistakes_refusal(mistakes: [Mistake]) -> List<Text> {
  if mistakes.is_empty() { return [] }
  reason = mistakes.size.with_noun("line has a mistake", "lines have mistakes")
  ["Can't save, because {reason}:"] + sections.entries(mistakes, mistake_entry)
}

fn mistake_entry(mistake: Mistake) -> Text {
  problem = match mistake.problem {
    :not_utf8 => "has text that isn't UTF-8"
    :not_a_name(word) => "{quoted(word)} isn't an owner's name"
  }

  "line {mistake.line_number}: {problem}"
}

fn quoted(word: Str) -> Text { "\"{in_ascii(word)}\"" }

// Escapes more than `printable` does, since a word may look just like a name and not be one.
fn in_ascii(word: Str) -> Text {
  var shown = ""
  for byte in word.bytes {
    match byte {
      '\\' => shown.add(`\\`)
      ' '..='~' => shown.push(byte)
      else => add_escape(edit shown, byte)
    }
  }

  shown
}

fn add_escape(edit shown: Text, byte: u8) {
  shown.add(`\x`)
  shown.push(hex_digits[byte / 16])
  shown.push(hex_digits[byte % 16])
}

fn owner_names(owners: Set<Owner>) -> Text {
  claim (result == "(no owner)") == owners.is_empty()
  claim is_one_line(result)

  if owners.is_empty() { "(no owner)" } else { owners.keys().sorted().join(" ") }
}

// Escapes whatever could forge a line of the list or control the terminal. Backslashes are doubled,
// so that two different names are never printed the same.
fn printable(name: RawPath) -> Text {
  claim is_one_line(result)
  claim if is_ordinary(name) { result.bytes == name }

  var shown = ""
  for char in system.decode_file_name(name).chars {
    invariant if is_ordinary(name) { shown.bytes + _rest.bytes == name }

    if char == '\\' {
      shown.add(`\\`)
    } else if char.is_unsafe_to_print() {
      for byte in system.raw_name_bytes("{char}") { add_escape(edit shown, byte) }
    } else {
      shown.push_char(char)
    }
  }

  shown
}

// Whether the text has no line break, nor any other ASCII control character.
spec fn is_one_line(text: [u8]) -> Bool {
  every byte in text { byte >= ' ' and byte != 0x7f }
}

// Whether the name is printable ASCII with no backslash.
spec fn is_ordinary(name: [u8]) -> Bool {
  every byte in name { ' ' <= byte <= '~' and byte != '\\' }
}
