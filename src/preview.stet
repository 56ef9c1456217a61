// What an edit of the rules would do to the files in the tree.
import ./causes { Cause, Comparison }
import ./deciders { Deciders }
import ./interruption { fail_if_canceled }
import ./names { Owner }
import ./rules { Rule, deciding_rule, owners_at, owners_of }
import ./tree { RawPath }
import ./unused { Warning }

pub data Change { path: RawPath, was: Set<Owner>, now: Set<Owner>, cause: Cause }

pub data Preview {
  changes: List<Change>,
  unowned: List<RawPath>,  // under the new rules, whether or not they had an owner before
  warning: Warning,
}

// Whether it lists just the files that change owners, each with its cause, and just those that
// would have none, and has the right warning. Both lists keep the order of `files`.
pub spec fn Preview.is_of(self, files: [RawPath], old_rules: [Rule], new_rules: [Rule]) -> Bool {
  opaque  // The claims in main.stet only pass this on, and get lost if they look inside.

  @changes.map(change => change.path)
      == files.filter(path => owners_of(old_rules, path) != owners_of(new_rules, path))
    and @unowned == files.filter(path => owners_of(new_rules, path).is_empty())
    and every change in @changes {
      change.was == owners_of(old_rules, change.path)
        and change.now == owners_of(new_rules, change.path)
        and change.cause.explains(change.path, old_rules, new_rules)
    }
    and @warning.is_of(files, old_rules, new_rules)
}

// Fails if it's canceled, since a large tree takes a while.
pub fn Preview.of(files: [RawPath], old_rules: [Rule], new_rules: [Rule]) -> Preview {
  claim if succeeds { result.is_of(files, old_rules, new_rules) }

  // The other claims name the harms that mustn't happen, without `is_of`, so that a slip in its
  // definition can't let them through.

  // Nobody gains or loses a file without its being listed.
  claim if succeeds {
    every path in files {
      every owner: Text {
        if owners_of(old_rules, path).has(owner) != owners_of(new_rules, path).has(owner) {
          any change in result.changes { change.path == path }
        }
      }
    }
  }

  // No file without an owner is overlooked.
  claim if succeeds and result.unowned.is_empty() {
    every path in files { not owners_of(new_rules, path).is_empty() }
  }

  // Nobody is told that a line is unused while a file depends on it.
  claim if succeeds and new_rules.all_distinct(rule => rule.source.line_number) {
    every path in files {
      if deciding_rule(new_rules, path) is some(at) {
        every entry in result.warning.named {
          entry.source.line_number != new_rules[at].source.line_number
        }
      }
    }
  }

  comparison = Comparison(old_rules, new_rules)
  (old_deciders, new_deciders) = (Deciders(old_rules), Deciders(new_rules))
  var changes = List<Change>(), unowned = List<RawPath>()
  var old_is_used = List.filled(old_rules.size, false)
  var new_is_used = List.filled(new_rules.size, false)
  for index, path in files {
    invariant old_is_used == unused.usage(old_rules, files[..index])
    invariant new_is_used == unused.usage(new_rules, files[..index])

    fail_if_canceled()
    (old_decider, new_decider) = (old_deciders.find(path), new_deciders.find(path))
    if old_decider is some(at) { old_is_used[at] = true }
    if new_decider is some(at) { new_is_used[at] = true }

    (was, now) = (owners_at(old_rules, old_decider), owners_at(new_rules, new_decider))
    if now.is_empty() { unowned.push(path) }
    if was != now {
      changes.push(Change { path, was, now, cause: comparison.cause(old_decider, new_decider) })
    }
  }

  unexcused = unused.unexcused(old_rules, old_is_used, new_rules, new_is_used)
  Preview { changes, unowned, warning: Warning.of(files, new_deciders, unexcused) }
}
