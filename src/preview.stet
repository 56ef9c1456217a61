// What an edit of the rules would do to the files in the tree.
import ./rules { Rule, owners_of }

pub data Change { path: Text, was: Set<Text>, now: Set<Text> }

pub data Preview {
  changes: List<Change>,
  unowned: List<Text>,  // under the new rules, whether or not they had an owner before
}

// Both lists keep the order of `files`.
pub fn Preview.of(files: [Text], old_rules: [Rule], new_rules: [Rule]) -> Preview {
  claim result.changes.map(change => change.path)
    == files.filter(path => owners_of(old_rules, path) != owners_of(new_rules, path))
  claim every change in result.changes {
    change.was == owners_of(old_rules, change.path)
      and change.now == owners_of(new_rules, change.path)
  }

  claim result.unowned == files.filter(path => owners_of(new_rules, path).is_empty())

  // Nobody gains or loses a file without its being listed.
  claim every path in files {
    every owner: Text {
      if owners_of(old_rules, path).has(owner) != owners_of(new_rules, path).has(owner) {
        any change in result.changes { change.path == path }
      }
    }
  }

  var changes = List<Change>(), unowned = List<Text>()
  for path in files {
    (was, now) = (owners_of(old_rules, path), owners_of(new_rules, path))
    if now.is_empty() { unowned.push(path) }
    if was != now { changes.push(Change { path, was, now }) }
  }

  Preview { changes, unowned }
}
