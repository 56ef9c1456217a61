// The rules in an edit that would decide no file, and why.
import ./interruption { fail_if_canceled }
import ./patterns { Pattern }
import ./rules { Likeness, Rule, deciding_rule }

const max_named = 10

// Checking for a signal costs more than trying most patterns on one file.
const files_per_check = 64

// Holds only what's printed, so two warnings are equal just if they read the same.
pub data Warning { count: Int, named: List<UnusedRule> }

pub data UnusedRule { line_number: Int, pattern: Text, reason: Reason }

pub type Reason = no_match(suggestion: Text?) | overridden(first_file: Text, by_line: Int)

// Returns the positions of the edit's unused rules, in order. Each unused saved rule excuses the
// earliest one that's like it. The Bools say whether each rule decides a file.
pub fn unexcused(
  old_rules: [Rule],
  old_is_used: [Bool],
  new_rules: [Rule],
  new_is_used: [Bool],
) -> List<Int> {
  var excuses = Map<Likeness, Int>()
  for at, rule in old_rules {
    if not old_is_used[at] { excuses.increment(rule.likeness()) }
  }

  var positions = List<Int>()
  for at, rule in new_rules {
    if new_is_used[at] { continue }
    edit excuses_left = excuses.get_or_insert(rule.likeness(), 0)
    if excuses_left > 0 { excuses_left -= 1 } else { positions.push(at) }
  }

  positions
}

// Explains only the rules that are named, since each takes up to three passes over the files.
pub fn Warning.of(files: [Text], rules: [Rule], positions: [Int]) -> Warning {
  var named = List<UnusedRule>()
  for at in positions.first_items(max_named) {
    rule = rules[at]
    reason = why_unused(files, rules, rule)
    named.push(UnusedRule { line_number: rule.line_number, pattern: rule.written, reason })
  }

  Warning { count: positions.size, named }
}

fn why_unused(files: [Text], rules: [Rule], rule: Rule) -> Reason {
  path = first_match(files, rule.pattern) else return :no_match(suggestion(files, rule.written))
  decider = deciding_rule(rules, path) else panic("at least one rule matches the file")
  :overridden(path, rules[decider].line_number)
}

fn suggestion(files: [Text], written: Str) -> Text? {
  for candidate in ["{written.trim_suffix("/")}/**", "**/{written}"] {
    if first_match(files, Pattern.parse(candidate)) is not none { return candidate }
  }

  none
}

fn first_match(files: [Text], pattern: Pattern) -> Text? {
  for at, path in files {
    if at % files_per_check == 0 { fail_if_canceled() }
    if pattern.matches(path) { return path }
  }

  none
}
