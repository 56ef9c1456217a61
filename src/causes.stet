// Which line of the rules moves a file.
import ./rules { Rule, Source, deciding_rule, likeness_tells_alike }
import ./tree { RawPath }

// In the order in which they're tried.
pub type Kind = added | removed | reordered

// The line is in the saved rules if it was removed, and else in the edit.
pub data Cause { kind: Kind, source: Source }

// Whether this is the first cause that applies to the file.
pub spec fn Cause.explains(self, path: RawPath, old_rules: [Rule], new_rules: [Rule]) -> Bool {
  (old_decider, new_decider) = (deciding_rule(old_rules, path), deciding_rule(new_rules, path))
  if new_decider is some(at) and has_none_like(old_rules, new_rules[at]) {
    return @kind is :added and @source == new_rules[at].source
  }

  if old_decider is some(at) and has_none_like(new_rules, old_rules[at]) {
    return @kind is :removed and @source == old_rules[at].source
  }

  new_decider is some(at) and @kind is :reordered and @source == new_rules[at].source
}

spec fn has_none_like(others: [Rule], rule: Rule) -> Bool {
  every other in others { not other.is_like(rule) }
}

// The saved rules and the edit, with the rules that only one of them has.
pub type Comparison {
  pub readonly old_rules: [Rule],
  pub readonly new_rules: [Rule],
  is_removed: List<Bool>,
  is_added: List<Bool>,
}
  claim @is_removed == @old_rules.map(rule => has_none_like(@new_rules, rule))
  claim @is_added == @new_rules.map(rule => has_none_like(@old_rules, rule))

pub fn Comparison.new(old_rules: [Rule], new_rules: [Rule]) -> Comparison {
  Comparison {
    old_rules,
    new_rules,
    is_removed: missing_from(new_rules, old_rules),
    is_added: missing_from(old_rules, new_rules),
  }
}

// Says for each of the rules whether none of the others is like it.
fn missing_from(others: [Rule], rules: [Rule]) -> List<Bool> {
  claim result == rules.map(rule => has_none_like(others, rule))

  prove every rule in rules {
    every other in others { (other.likeness() == rule.likeness()) == other.is_like(rule) }
  } by {
    likeness_tells_alike(other, rule)
  }

  likenesses = Set.of(others.map(other => other.likeness()))
  rules.map(rule => not likenesses.has(rule.likeness()))
}

// Takes the positions of the deciding rules of a file that changes owners.
pub fn Comparison.cause(self, old_decider: Int?, new_decider: Int?) -> Cause {
  claim every path: RawPath {
    if old_decider == deciding_rule(@old_rules, path)
        and new_decider == deciding_rule(@new_rules, path) {
      result.explains(path, @old_rules, @new_rules)
    }
  }

  if new_decider is some(at) and @is_added[at] { return blame(:added, @new_rules[at]) }
  if old_decider is some(at) and @is_removed[at] { return blame(:removed, @old_rules[at]) }
  at = new_decider else panic("the edit has a rule like the saved one, so it matches the file too")
  blame(:reordered, @new_rules[at])
}

fn blame(kind: Kind, rule: Rule) -> Cause { Cause { kind, source: rule.source } }
