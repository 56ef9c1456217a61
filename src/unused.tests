import ./preview { Preview }

const files: List<RawPath> = ["a/docs", "docs/a.md", "docs/b.md", "src/a.c"]

fn warning_for(saved: Str, edited: Str) -> Warning {
  Preview.of(files, rules.parse(saved), rules.parse(edited)).warning
}

fn unused_lines(saved: Str, edited: Str) -> List<Int> {
  warning_for(saved, edited).named.map(rule => rule.source.line_number)
}

fn first_reason(edited: Str) -> Reason { warning_for("", edited).named[0].reason }

test "a rule that decides a file is used, even if it names nobody or changes nothing" {
  expect warning_for("** @all", "** @all\nsrc/a.c\ndocs/b.md @all").count == 0
}

test "each unused saved rule excuses one that's like it, the earliest first" {
  expect unused_lines("old @x\nold @x", "old @y\nold @x\n/old @x\nold @x\nold @x") == [1, 3, 5]
}

test "a saved rule that's used excuses nothing" {
  expect unused_lines("** @all", "** @all\n** @all") == [1]
  expect unused_lines("src/** @x", "src/** @x\n** @all") == [1]
}

test "an excuse isn't spent on a rule that's used" {
  expect unused_lines("src/** @x\n** @all", "** @all\nsrc/** @x\nsrc/** @x").is_empty()
}

test "an overridden rule has its first file, and the line that decides that file" {
  expect first_reason("docs/* @x\n** @y\n\n**/a.* @z\ndocs/b.md @z") == :overridden("docs/a.md", 4)
}

test "the folder's contents are suggested first, and then the name in any folder" {
  expect first_reason(each("docs", "docs/")) == :no_match("docs/**")
  expect first_reason("/") == :no_match("/**")
  expect first_reason("a.c") == :no_match("**/a.c")
  expect first_reason(each("docs//", "/a.c", "a.c/", "gone")) == :no_match(none)
}

test "in an empty tree every rule is unused, and nothing is suggested" {
  expect Preview.of([], [], rules.parse("** @all")).warning.named
    == [UnusedRule { source: Source { line_number: 1, written: "**" }, reason: :no_match(none) }]
}

test "ten rules are named, and all are counted" {
  edited = "gone @x\n".repeat(13)
  expect warning_for("gone @x", edited).count == 12
  expect unused_lines("gone @x", edited) == List.filled_by(10, index => index + 2)
}
