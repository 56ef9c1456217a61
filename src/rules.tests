import ./deciders { Deciders }

fn owners(text: Str, path: Str) -> Text {
  rules = parse(text)
  owners_at(rules, Deciders(rules).find(path.bytes)).keys().sorted().join(" ")
}

fn bad_word(line_number: Int, word: Str) -> Mistake {
  Mistake { line_number, problem: :not_a_name(word) }
}

test "the last rule that matches wins, however specific the others are" {
  expect owners("** @all\ndocs/** @docs\n", "docs/a.md") == "@docs"
  expect owners("** @all\ndocs/** @docs\n", "src/a.c") == "@all"
  expect owners("docs/a.md @ann\n** @all\n", "docs/a.md") == "@all"
  expect owners("a @ann\na @bob", "a") == "@bob"
}

test "a file has no owner if no rule matches, or if the winner names nobody" {
  expect owners(each("", "b @bob", "** @all\na\n", "** @all\na # @ann\n"), "a") == ""
}

test "an owner counts once, and case matters" {
  expect owners("a @bob @ann @bob @Ann", "a") == "@Ann @ann @bob"
}

test "a word that begins with # starts a comment" {
  expect parse("# a @ann\n  #b @bob\n\n \t\n").is_empty()
  expect owners("a @ann # and not @bob", "a") == "@ann"
  expect owners("a#1 team#2 @ann", "a#1") == "@ann"
  expect find_mistakes("a#1 team#2 @ann") == [bad_word(1, "team#2")]
  expect owners(`\#a @ann`, "#a") == "@ann"
}

test "tabs, indentation, CR LF and a byte-order mark are accepted" {
  expect owners("\u{feff}a\t@ann\r\n  b  @bob \r\n", "a") == "@ann"
  expect owners("\u{feff}a\t@ann\r\n  b  @bob \r\n", "b") == "@bob"
}

test "an escaped space is part of the pattern" {
  expect owners(`my\ café.txt @ann`, "my café.txt") == "@ann"
  expect owners(`a\\ @ann`, `a\`) == "@ann"
}

test "a rule keeps its line's number, and its pattern as it's written" {
  parsed = parse("\u{feff}/a @ann\r\n\r\n # b\r\n  my\\ c*** # d")
  expect parsed.map(rule => "{rule.source.line_number} {rule.source.written}")
    == ["1 /a", `4 my\ c***`]
}

fn are_alike(first: Str, second: Str) -> Bool {
  parse(first)[0].likeness() == parse(second)[0].likeness()
}

test "rules are alike if they have the same pattern, as written, and the same set of owners" {
  expect are_alike("a/** @x @y", each("\n a/**\t@y @x @y # keep", "a/** @x TODO @y"))
  expect not are_alike("a/** @x @y", each("/a/** @x @y", "a/*** @x @y", "a/** @x", "a/** @x @Y"))
}

test "each line with a word that isn't a name has one mistake, which is the first such word" {
  expect find_mistakes("\u{feff}a x\r\n\r\n # b y\r\nmy\\ c @ann # z\r\nmy d @ann e")
    == [bad_word(1, "x"), bad_word(5, "d")]
}

test "U+FFFD anywhere in a line is its one mistake, even after a bad word" {
  line = each("\u{fffd}", "#\u{fffd}", "a\u{fffd} @ann", "a x @j\u{fffd}rg", "a x # \u{fffd}")
  expect find_mistakes("a x\n{line}")
    == [bad_word(1, "x"), Mistake { line_number: 2, problem: :not_utf8 }]
}

test "any text can be read as rules" (text: Text, path: Text) {
  _ = owners(text, path)
  _ = find_mistakes(text)
}

// Every character that has a Unicode property, but for the line feed that would end the rule.
fn chars_with(property: Str) -> List<Char> {
  ranges = unicode.property_ranges(property) else panic("Unicode has that property")
  var chars = List<Char>()
  for at in 0..ranges.size by 2 {
    for code in ranges[at]..=ranges[at + 1] {
      if code != '\n' {
        chars.push(Char.of(u32(code)) else panic("it's no surrogate"))
      }
    }
  }

  chars
}

test "any kind of space separates owners, and can come before a comment" {
  for space in chars_with("White_Space") {
    expect owners("a {space}@bob{space}@ann{space}#{space}@cy", "a") == "@ann @bob"
    expect owners("a {space}", "a") == ""
    expect find_mistakes("a {space}@bob{space}@ann{space}#{space}x").is_empty()
  }
}

test "an invisible character is passed over, but is a mistake inside a name" {
  for char in chars_with("Default_Ignorable_Code_Point") {
    expect owners("a {char} {char}\u{a0}{char}{char}", "a") == ""
    expect find_mistakes("a {char} {char}\u{a0}{char}{char}").is_empty()
    expect owners("a {char} @x{char}y", "a") == ""
    expect find_mistakes("a {char} @x{char}y") == [bad_word(1, "@x{char}y")]
  }
}
