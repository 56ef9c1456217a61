// Compares whole runs with slow models, which share no code with the program.
import server/scenarios { read_file, run_command, write_file }
import ./helpers { command, explanation, with_three_files }

const all_files: List<Text> = ["OWNERS", "docs/a.md", "src/a.c"]

// Patterns, with the files that each one matches, and any suggestion, worked out by hand.
table Sample | pattern: Str | suggestion: Str | matched: Str {
  everything | "**"         | ""              | "OWNERS docs/a.md src/a.c"
  top        | "*"          | ""              | "OWNERS"
  nested     | "*/a.*"      | ""              | "docs/a.md src/a.c"
  markdown   | "**/*.md"    | ""              | "docs/a.md"
  one_file   | "/src/a.c"   | ""              | "src/a.c"
  same_file  | "src/a.c"    | ""              | "src/a.c"
  folder     | "docs"       | "docs/**"       | ""
  extension  | "*.c"        | "**/*.c"        | ""
  gone       | "gone/**"    | ""              | ""
}

table Team | written: Str | printed: Str {
  nobody   | ""           | "(no owner)"
  ann      | "@ann"       | "@ann"
  bob      | "@bob"       | "@bob"
  both     | "@ann @bob"  | "@ann @bob"
  reversed | "@bob @ann"  | "@ann @bob"
}

fn rules_text(lines: [(Sample, Team)]) -> Text {
  lines.map(((sample, team)) => "{sample.pattern} {team.written}\n").join("")
}

fn model_owners(lines: [(Sample, Team)], path: Str) -> Text {
  var owners = "(no owner)"
  for (sample, team) in lines {
    if sample.matched.words().has(path) { owners = team.printed }
  }

  owners
}

fn model_decider(lines: [(Sample, Team)], path: Str) -> Int? {
  lines.find_last_where(((sample, _)) => sample.matched.words().has(path))
}

fn model_alike(a: (Sample, Team), b: (Sample, Team)) -> Bool {
  a.0 == b.0 and a.1.printed == b.1.printed
}

// Returns the kind's place among the three, and the position of the line.
fn model_cause(old_lines: [(Sample, Team)], new_lines: [(Sample, Team)], path: Str) -> (Int, Int) {
  (was, now) = (model_decider(old_lines, path), model_decider(new_lines, path))
  if now is some(at) and not old_lines.any(line => model_alike(line, new_lines[at])) {
    return (0, at)
  }

  if was is some(at) and not new_lines.any(line => model_alike(line, old_lines[at])) {
    return (1, at)
  }

  (2, now else panic("the file has a cause"))
}

// Who owns any of the files under the first rules, and not under the second.
fn model_losers(first: [(Sample, Team)], second: [(Sample, Team)], paths: [Text]) -> Text {
  [ann, bob] = ["@ann", "@bob"].map(name => paths.count(path => {
    model_owners(first, path).contains(name) and not model_owners(second, path).contains(name)
  })) else panic("there are two")

  if ann + bob == 0 { return "nobody" }
  if bob == 0 { return "@ann" }
  if ann == 0 { return "@bob" }
  if bob > ann { "@bob @ann" } else { "@ann @bob" }
}

fn model_causes(old_lines: [(Sample, Team)], new_lines: [(Sample, Team)]) -> Text {
  changed = all_files.filter(path => model_owners(old_lines, path) != model_owners(new_lines, path))
  var text = "{changed.size.with_noun("file")} would change owners.\n"
  for size in reverse 1..=changed.size {
    for place, kind in ["added", "removed", "reordered"] {
      for at, (sample, _) in if place == 1 { old_lines } else { new_lines } {
        paths = changed.filter(path => model_cause(old_lines, new_lines, path) == (place, at))
        if paths.size != size { continue }
        text.add("  {kind} line {at + 1} \"{sample.pattern}\": {size.with_noun("file")}, ")
        text.add("lost by {model_losers(old_lines, new_lines, paths)}, ")
        text.add("gained by {model_losers(new_lines, old_lines, paths)}\n")
      }
    }
  }

  text
}

fn model_unused(lines: [(Sample, Team)]) -> List<Int> {
  List
    .filled_by(lines.size, at => at)
    .filter(at => all_files.all(path => model_decider(lines, path) != at))
}

fn model_warning(old_lines: [(Sample, Team)], new_lines: [(Sample, Team)]) -> Text {
  var left = model_unused(new_lines)
  for saved in model_unused(old_lines) {
    excused = left.find_where(at => model_alike(new_lines[at], old_lines[saved])) else continue
    left.remove(excused)
  }

  if left.is_empty() { return "" }
  var text = "Warning: {left.size.with_noun("rule")} would be unused:\n"
  for at in left.first_items(10) {
    sample = new_lines[at].0
    text.add("  line {at + 1}: \"{sample.pattern}\" ")
    if sample.matched.words().first() is some(path) {
      decider = model_decider(new_lines, path) else panic("a rule matches")
      text.add("is always overridden, as for {path} by line {decider + 1}\n")
    } else if sample.suggestion.is_empty() {
      text.add("matches no file\n")
    } else {
      text.add("matches no file, but \"{sample.suggestion}\" would\n")
    }
  }

  if left.size > 10 { text + "  and {left.size - 10} more\n" } else { text }
}

// Which of the two texts have a line. Few rules would be alike in texts that were drawn apart.
type Presence = saved_only | edit_only | both | moved_to_top

test "the list and the save agree with a simple model" (
  old_lines: List<(Sample, Team)>,
  new_lines: List<(Sample, Team)>,
) with scenarios {
  var expected = ""
  for path in all_files {
    (was, now) = (model_owners(old_lines, path), model_owners(new_lines, path))
    if was != now { expected.add("{path}: {was} -> {now}\n") }
  }

  can_save = all_files.all(path => model_owners(new_lines, path) != "(no owner)")
  with_three_files([rules_text(new_lines)], () => {
    write_file("repo/OWNERS", rules_text(old_lines))
    outcome = run_command(command, input: "s\nd\n")
    expect outcome.stdout == expected
    expect outcome.exit_code == if can_save { 0 } else { 1 }
    expect read_file("repo/OWNERS") == rules_text(if can_save { new_lines } else { old_lines })
  })
}

test "the causes and the warning agree with a simple model" (lines: List<(Presence, Sample, Team)>)
    with scenarios {
  var old_lines = List<(Sample, Team)>(), new_lines = List<(Sample, Team)>()
  for (presence, sample, team) in lines {
    if presence is not :edit_only { old_lines.push((sample, team)) }
    if presence is :edit_only | :both { new_lines.push((sample, team)) }
    if presence is :moved_to_top { new_lines.insert(0, (sample, team)) }
  }

  with_three_files([rules_text(new_lines)], () => {
    write_file("repo/OWNERS", rules_text(old_lines))
    expect explanation().cut_text("\nCan't save").0 + "\n"
      == model_causes(old_lines, new_lines) + model_warning(old_lines, new_lines)
  })
}
