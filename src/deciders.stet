// Finds each file's deciding rule, without trying every rule that only names one path.
import ./patterns { Pattern }
import ./rules { Rule, deciding_rule }
import ./tree { RawPath }

// A rule's position and its pattern. Looking the pattern up would add a quarter to the time.
data Placed { at: Int, pattern: Pattern }

// For each pattern that has no wildcard, the position of the last rule that has it. A key is the
// pattern's own bytes, which are borrowed to save a copy for each rule.
type LastNaming = Map<[u8], Int>

pub type Deciders {
  pub readonly rules: [Rule],
  last_naming: LastNaming,
  with_wildcards: List<Placed>,  // the other rules, in order
}
  claim is_index(@last_naming, @with_wildcards, @rules, @rules.size)

// Whether each rule before `end` can be found in one of the two, and they hold nothing else.
spec fn is_index(
  last_naming: LastNaming,
  with_wildcards: [Placed],
  rules: [Rule],
  end: Int,
) -> Bool {
  end <= rules.size
    and every index in 1..with_wildcards.size {
      with_wildcards[index - 1].at < with_wildcards[index].at
    }
    and every placed in with_wildcards {
      0 <= placed.at < end and identical(placed.pattern, rules[placed.at].pattern)
    }
    and every path, at in last_naming { 0 <= at < end and rules[at].pattern.only_path() == path }
    and every at in 0..end {
      if rules[at].pattern.only_path() is some(path) {
        last_naming.get(path) is some(last) and at <= last
      } else {
        with_wildcards.any(placed => placed.at == at)
      }
    }
}

pub fn Deciders.new(rules: [Rule]) -> Deciders {
  var last_naming = LastNaming(), with_wildcards = List<Placed>()
  for at, rule in rules {
    invariant is_index(last_naming, with_wildcards, rules, at)

    if rule.pattern.only_path() is some(path) {
      last_naming[path] = at
    } else {
      with_wildcards.push(Placed { at, pattern: rule.pattern })
    }
  }

  Deciders { rules, last_naming, with_wildcards }
}

// Returns the position of the last rule that matches.
pub fn Deciders.find(self, path: RawPath) -> Int? {
  claim result == deciding_rule(@rules, path)

  naming = @last_naming.get(path)
  first_later = @with_wildcards.partition_point(placed => naming is some(at) and placed.at < at)
  for placed in reverse @with_wildcards[first_later..] {
    if placed.pattern.matches(path) { return placed.at }
  }

  naming
}
