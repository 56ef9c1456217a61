fn is_match(pattern: Str, path: Str) -> Bool { Pattern.parse(pattern).matches(path) }

test "a pattern with no wildcard matches only the path it names" {
  expect is_match("docs/a.md", "docs/a.md")
  expect is_match("/docs/a.md", "docs/a.md")
  expect not is_match("docs/a.md", each("docs/a.mdx", "old/docs/a.md", "Docs/a.md", "docs/a.md/b"))
  expect not is_match(each("docs", "docs/", "a.md", "/", ""), "docs/a.md")
}

test "a single star stays within one name" {
  expect is_match("*", each("a", ".hidden", "naïve"))
  expect is_match("src/*.c", each("src/main.c", "src/.c"))
  expect not is_match(each("*", "*.c", "src*", "src/*", "src/*.c", "*/*"), "src/net/tcp.c")
  expect is_match("*/*/*", "src/net/tcp.c")
}

test "a single star stays within one name beside a double star, or an escaped one" {
  expect is_match("docs/**/*.md", each("docs/a.md", "docs/api/v1/a.md"))
  expect is_match("**/docs/*.md", "old/docs/a.md")
  expect not is_match(each("**/docs/*.md", "old/*.md**"), "old/docs/api/a.md")
  expect is_match(`a\**`, "a*b")
  expect not is_match(`a\**`, "a*/b")
}

test "a double star crosses slashes" {
  expect is_match(each("**", "***", "src/**", "**.c", "s**p.c"), "src/net/tcp.c")
  expect not is_match("src/**", each("src", "srcs/a", "old/src/a"))
}

test "a double star between slashes matches whole folders, or none" {
  expect is_match("**/test.c", each("test.c", "a/test.c", "a/b/test.c"))
  expect not is_match("**/test.c", each("latest.c", "a/latest.c"))
  expect is_match("a/**/b", each("a/b", "a/x/b", "a/x/y/b"))
  expect not is_match("a/**/b", each("ab", "a/xb"))
  expect not is_match("a**/b", "ab")
}

test "a backslash makes the next character literal" {
  expect is_match(`a\*`, "a*")
  expect not is_match(`a\*`, "ab")
  expect is_match(`my\ notes`, "my notes")
  expect is_match(each(`a\\`, `a\`), `a\`)
}

test "stars are the only wildcards" {
  expect is_match("[id]?.ts", "[id]?.ts")
  expect not is_match("[id]?.ts", "ix.ts")
}

test "many stars don't make matching slow" {
  expect not is_match("*a".repeat(50) + "b*", "b" + "a".repeat(200))
}

// A slow matcher that follows README.md's words, straight from the pattern's text.
fn model_matches(pattern: Str, path: Str, begins_name: Bool) -> Bool {
  if pattern.is_empty() { return path.is_empty() }
  rest = pattern.trim_start_chars("*")
  stars = pattern.size - rest.size
  if stars == 0 {
    literal = if pattern.size > 1 { pattern.trim_prefix(`\`) } else { pattern }
    return path.starts_with(literal[..1])
      and model_matches(literal[1..], path[1..], literal[0] == '/')
  }

  for size in 0..=path.size {
    (taken, left) = (path[..size], path[size..])
    if stars > 1 and begins_name and rest.starts_with("/") {
      if (size == 0 or taken.ends_with("/")) and model_matches(rest[1..], left, true) {
        return true
      }
    } else if (stars > 1 or not taken.has('/')) and model_matches(rest, left, false) {
      return true
    }
  }

  false
}

// Returns every text of up to `max_size` characters from the alphabet.
fn all_texts(alphabet: Str, max_size: Int) -> List<Text> {
  if max_size == 0 { return [""] }
  var texts: List<Text> = [""]
  for rest in all_texts(alphabet, max_size - 1) {
    for first in alphabet.chars { texts.push("{first}{rest}") }
  }

  texts
}

test "every short pattern agrees with a slow matcher on every short path" {
  set_time_limit(120s)
  (pattern_alphabet, max_size, path_alphabet) = each(("ab/*", 6, "ab/"), (`a/*\`, 5, `a/*\`))
  paths = all_texts(path_alphabet, 4)
  for text in all_texts(pattern_alphabet, max_size) {
    pattern = Pattern.parse(text)
    for path in paths {
      expected = model_matches(text.trim_prefix("/"), path, true)
      expect (text, path, pattern.matches(path)) == (text, path, expected)
    }
  }
}
