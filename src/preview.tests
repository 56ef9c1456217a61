const files: List<Text> = ["README.md", "docs/a.md", "docs/api/b.md"]

fn preview_of(old_text: Str, new_text: Str) -> Preview {
  Preview.of(files, rules.parse(old_text), rules.parse(new_text))
}

fn changed_paths(old_text: Str, new_text: Str) -> List<Text> {
  preview_of(old_text, new_text).changes.map(change => change.path)
}

test "a change has the owners before and after" {
  expect preview_of("** @all", "** @all\ndocs/* @ann @bob").changes
    == [Change { path: "docs/a.md", was: Set.of(["@all"]), now: Set.of(["@ann", "@bob"]) }]
}

test "gaining or losing one owner, or all of them, is a change" {
  other = each("README.md @ann", "README.md @ann @bob @cy", "README.md", "")
  expect changed_paths("README.md @ann @bob", other) == ["README.md"]
  expect changed_paths(other, "README.md @ann @bob") == ["README.md"]
}

test "the same owners in another order, or from another rule, are no change" {
  expect changed_paths("** @ann @bob", "** @bob @ann @bob").is_empty()
  expect changed_paths("** @ann", "* @ann\ndocs/** @ann").is_empty()
}

test "swapping two rules changes the files that both match" {
  expect changed_paths("** @all\ndocs/** @docs", "docs/** @docs\n** @all")
    == ["docs/a.md", "docs/api/b.md"]
}

test "a file that never had an owner is unowned, but isn't a change" {
  expect changed_paths("docs/** @docs", "docs/* @docs") == ["docs/api/b.md"]
  expect preview_of("docs/** @docs", "docs/* @docs").unowned == ["README.md", "docs/api/b.md"]
}

test "an empty tree has nothing unowned" { expect Preview.of([], [], []).unowned.is_empty() }
