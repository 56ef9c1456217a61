// The rules file, and the owners that it gives to each path.
import ./patterns { Pattern }

pub type Rule { pub readonly pattern: Pattern, pub readonly owners: Set<Text> }

// Returns the file's rules in order. Any line that isn't blank or a comment is a rule.
pub fn parse(text: Str) -> List<Rule> { text.lines().filter_map(parse_line) }

fn parse_line(line: Str) -> Rule? {
  (pattern, rest) = cut_pattern(line.trim_start())
  if pattern.is_empty() or pattern.starts_with("#") { return none }

  var owners = Set<Text>()
  for word in rest.words() {
    if word.starts_with("#") { break }
    owners.add(word)
  }

  Rule { pattern: Pattern.parse(pattern), owners }
}

// Splits a line at the first white space that no backslash escapes.
fn cut_pattern(line: Str) -> (Str, Str) {
  var is_escaped = false
  for at, byte in line.bytes {
    if byte.is_space() and not is_escaped { return (line[..at], line[at..]) }
    is_escaped = byte == '\\' and not is_escaped
  }

  (line, "")
}

// Returns an empty set if no rule matches, or if the last one that does names nobody.
pub fn owners_of(rules: [Rule], path: Str) -> Set<Text> {
  claim every index, rule in rules {
    if rule.pattern.matches(path)
        and rules[index + 1..].all(later => not later.pattern.matches(path)) {
      result == rule.owners
    }
  }

  claim if rules.all(rule => not rule.pattern.matches(path)) { result.is_empty() }

  winner = rules.find_last_where(rule => rule.pattern.matches(path)) else return Set()
  rules[winner].owners
}
