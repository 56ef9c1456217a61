import ./rules { Source }

const files: List<RawPath> = ["README.md", "docs/a.md", "docs/api/b.md"]

fn preview_of(old_text: Str, new_text: Str) -> Preview {
  Preview.of(files, rules.parse(old_text), rules.parse(new_text))
}

fn changed_paths(old_text: Str, new_text: Str) -> List<RawPath> {
  preview_of(old_text, new_text).changes.map(change => change.path)
}

test "a change has the owners before and after, and its cause" {
  cause = Cause { kind: :added, source: Source { line_number: 2, written: "docs/*" } }
  expect preview_of("** @all", "** @all\ndocs/* @ann @bob").changes
    == [Change { path: "docs/a.md", was: Set.of(["@all"]), now: Set.of(["@ann", "@bob"]), cause }]
}

test "gaining or losing one owner, or all of them, is a change" {
  other = each("README.md @ann", "README.md @ann @bob @cy", "README.md", "")
  expect changed_paths("README.md @ann @bob", other) == ["README.md"]
  expect changed_paths(other, "README.md @ann @bob") == ["README.md"]
}

test "the same owners in another order, or from another rule, are no change" {
  expect changed_paths("** @ann @bob", "** @bob @ann @bob").is_empty()
  expect changed_paths("** @ann", "* @ann\ndocs/** @ann").is_empty()
}

test "swapping two rules changes the files that both match" {
  expect changed_paths("** @all\ndocs/** @docs", "docs/** @docs\n** @all")
    == ["docs/a.md", "docs/api/b.md"]
}

test "a file that never had an owner is unowned, but isn't a change" {
  expect changed_paths("docs/** @docs", "docs/* @docs") == ["docs/api/b.md"]
  expect preview_of("docs/** @docs", "docs/* @docs").unowned == ["README.md", "docs/api/b.md"]
}

test "an empty tree has nothing unowned" { expect Preview.of([], [], []).unowned.is_empty() }

// Returns the cause for README.md, which has to change owners.
fn readme_cause(old_text: Str, new_text: Str) -> Text {
  change = preview_of(old_text, new_text).changes[0]
  expect change.path == "README.md"
  "{change.cause.kind.name} {change.cause.source.line_number} {change.cause.source.written}"
}

test "a new deciding rule is the cause, even if the old one has gone" {
  expect readme_cause(each("", "** @a", "* @a", "/* @b\n** @a"), "# new\n* @b") == "added 2 *"
}

test "a rule that has gone is the cause, by its saved line, if the one that's left isn't new" {
  expect readme_cause("** @a\n\n* @b", each("** @a", "")) == "removed 3 *"
}

test "if both deciding rules are in both texts, the one in the edit was reordered" {
  expect readme_cause("** @a @c\n* @b", "* @b\n\n** @c @a # moved") == "reordered 3 **"
}

test "adding or removing a copy of a rule only reorders it" {
  expect readme_cause("** @a\n* @b", "** @a\n* @b\n** @a") == "reordered 3 **"
  expect readme_cause("** @a\n* @b\n** @a", "** @a\n* @b") == "reordered 2 *"
}
