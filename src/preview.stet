// What an edit of the rules would do to the files in the tree.
import ./rules { Rule, owners_of }

pub data Change { path: Text, was: Set<Text>, now: Set<Text> }

// Returns the files whose owners differ between the two sets of rules, in the order given.
pub fn changes(files: [Text], old_rules: [Rule], new_rules: [Rule]) -> List<Change> {
  files.filter_map(path => {
    (was, now) = (owners_of(old_rules, path), owners_of(new_rules, path))
    if was == now { none } else { Change { path, was, now } }
  })
}

pub fn unowned(files: [Text], new_rules: [Rule]) -> List<Text> {
  files.filter(path => owners_of(new_rules, path).is_empty())
}
