// What an edit of the rules would do to the files in the tree.
import ./rules { Rule, owners_of }

pub data Change { path: Text, was: Set<Text>, now: Set<Text> }

pub data Preview {
  changes: List<Change>,
  unowned: List<Text>,  // under the new rules, whether or not they had an owner before
}

// Both lists keep the order of `files`.
pub fn Preview.of(files: [Text], old_rules: [Rule], new_rules: [Rule]) -> Preview {
  var changes = List<Change>(), unowned = List<Text>()
  for path in files {
    (was, now) = (owners_of(old_rules, path), owners_of(new_rules, path))
    if now.is_empty() { unowned.push(path) }
    if was != now { changes.push(Change { path, was, now }) }
  }

  Preview { changes, unowned }
}
