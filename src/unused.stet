// The rules in an edit that would decide no file, and why.
import ./deciders { Deciders }
import ./interruption { fail_if_canceled }
import ./patterns { Pattern }
import ./rules { Likeness, Rule, Source, deciding_rule, likeness_tells_alike }
import ./sections { max_named }
import ./tree { RawPath }

// Checking for a signal costs more than trying most patterns on one file.
const files_per_check = 64

// Holds only what's printed, so two warnings are equal just if they read the same.
pub data Warning { count: Int, named: List<UnusedRule> }

pub data UnusedRule { source: Source, reason: Reason }

pub type Reason = no_match(suggestion: Text?) | overridden(first_file: RawPath, by_line: Int)

// Whether it counts just the unused rules that aren't excused, and names the first ten.
pub spec fn Warning.is_of(self, files: [RawPath], old_rules: [Rule], new_rules: [Rule]) -> Bool {
  positions = due_a_warning(
    old_rules,
    usage(old_rules, files),
    new_rules,
    usage(new_rules, files),
    new_rules.size,
  )
  @count == positions.size
    and @named.size == min(positions.size, 10)
    and every index, entry in @named { entry.source == new_rules[positions[index]].source }
}

// Says for each rule whether it's the deciding rule of any file.
pub spec fn usage(rules: [Rule], files: [RawPath]) -> [Bool] {
  range_list(0, rules.size).map(at => files.any(path => deciding_rule(rules, path) == at))
}

// The positions before `end` of the edit's unused rules whose excuses, if they had any, have all
// been taken by earlier rules that are like them.
spec fn due_a_warning(
  old_rules: [Rule],
  old_is_used: [Bool],
  new_rules: [Rule],
  new_is_used: [Bool],
  end: Int,
) -> [Int] {
  range_list(0, end).filter(
    at => at < new_rules.size
      and new_is_used.get(at) == false
      and unused_like(new_rules[at], new_rules, new_is_used, at)
        >= unused_like(new_rules[at], old_rules, old_is_used, old_rules.size)
  )
}

// How many of the rules before `end` are unused, and like this one.
spec fn unused_like(rule: Rule, rules: [Rule], is_used: [Bool], end: Int) -> Int {
  range_list(0, end)
    .count(at => is_used.get(at) == false and at < rules.size and rules[at].is_like(rule))
}

// Returns the positions of the edit's unused rules, in order. Each unused saved rule excuses the
// earliest one that's like it. The Bools say whether each rule decides a file.
pub fn unexcused(
  old_rules: [Rule],
  old_is_used: [Bool],
  new_rules: [Rule],
  new_is_used: [Bool],
) -> List<Int> {
  claim result == due_a_warning(old_rules, old_is_used, new_rules, new_is_used, new_rules.size)

  var excuses = Map<Likeness, Int>()
  for at, rule in old_rules {
    invariant every other in new_rules {
      (excuses.get(other.likeness()) else 0) == unused_like(other, old_rules, old_is_used, at)
    }

    prove every other in new_rules {
      (rule.likeness() == other.likeness()) == rule.is_like(other)
    } by {
      likeness_tells_alike(rule, other)
    }

    if not old_is_used[at] { excuses.increment(rule.likeness()) }
  }

  var positions = List<Int>()
  for at, rule in new_rules {
    invariant positions == due_a_warning(old_rules, old_is_used, new_rules, new_is_used, at)

    // The excuses that are left are those that the earlier rules haven't taken.
    invariant every other in new_rules {
      (excuses.get(other.likeness()) else 0) == max(
        0,
        unused_like(other, old_rules, old_is_used, old_rules.size)
          - unused_like(other, new_rules, new_is_used, at),
      )
    }

    prove every other in new_rules {
      (rule.likeness() == other.likeness()) == rule.is_like(other)
    } by {
      likeness_tells_alike(rule, other)
    }

    if new_is_used[at] { continue }
    edit excuses_left = excuses.get_or_insert(rule.likeness(), 0)
    if excuses_left > 0 { excuses_left -= 1 } else { positions.push(at) }
  }

  positions
}

// Explains only the rules that are named, since each takes up to three passes over the files.
pub fn Warning.of(files: [RawPath], deciders: Deciders, positions: [Int]) -> Warning {
  claim if succeeds {
    result.count == positions.size
      and result.named.size == min(positions.size, 10)
      and every index, entry in result.named {
        entry.source == deciders.rules[positions[index]].source
      }
  }

  var named = List<UnusedRule>()
  for at in positions.first_items(max_named) {
    rule = deciders.rules[at]
    reason = why_unused(files, deciders, rule)
    named.push(UnusedRule { source: rule.source, reason })
  }

  Warning { count: positions.size, named }
}

fn why_unused(files: [RawPath], deciders: Deciders, rule: Rule) -> Reason {
  written = rule.source.written
  path = first_match(files, rule.pattern) else return :no_match(suggestion(files, written))
  decider = deciders.find(path) else panic("at least one rule matches the file")
  :overridden(path, deciders.rules[decider].source.line_number)
}

fn suggestion(files: [RawPath], written: Str) -> Text? {
  for candidate in ["{written.trim_suffix("/")}/**", "**/{written}"] {
    if first_match(files, Pattern.parse(candidate)) is not none { return candidate }
  }

  none
}

fn first_match(files: [RawPath], pattern: Pattern) -> RawPath? {
  for at, path in files {
    if at % files_per_check == 0 { fail_if_canceled() }
    if pattern.matches(path) { return path }
  }

  none
}
