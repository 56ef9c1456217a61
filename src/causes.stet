// Which line of the rules moves a file.
import ./rules { Rule }

// In the order in which they're tried.
pub type Kind = added | removed | reordered

// The line is in the saved rules if it was removed, and else in the edit.
pub data Cause { kind: Kind, line_number: Int, pattern: Text }

// The saved rules and the edit, with the rules that only one of them has.
pub type Comparison {
  pub readonly old_rules: [Rule],
  pub readonly new_rules: [Rule],
  is_removed: List<Bool>,
  is_added: List<Bool>,
}

pub fn Comparison.new(old_rules: [Rule], new_rules: [Rule]) -> Comparison {
  Comparison {
    old_rules,
    new_rules,
    is_removed: missing_from(new_rules, old_rules),
    is_added: missing_from(old_rules, new_rules),
  }
}

// Says for each of the rules whether none of the others is like it.
fn missing_from(others: [Rule], rules: [Rule]) -> List<Bool> {
  likenesses = Set.of(others.map(other => other.likeness()))
  rules.map(rule => not likenesses.has(rule.likeness()))
}

// Takes the positions of the deciding rules of a file that changes owners.
pub fn Comparison.cause(self, old_decider: Int?, new_decider: Int?) -> Cause {
  if new_decider is some(at) and @is_added[at] { return blame(:added, @new_rules[at]) }
  if old_decider is some(at) and @is_removed[at] { return blame(:removed, @old_rules[at]) }
  at = new_decider else panic("the edit has a rule like the saved one, so it matches the file too")
  blame(:reordered, @new_rules[at])
}

fn blame(kind: Kind, rule: Rule) -> Cause {
  Cause { kind, line_number: rule.line_number, pattern: rule.written }
}
