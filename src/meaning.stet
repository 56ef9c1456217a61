// What a pattern means, defined on its text and without the code that reads it. A pattern is a row
// of symbols. Each is a byte, a backslash and the byte that it escapes, or a wildcard.
part of patterns

// A leading slash is optional.
spec fn from_top(text: [u8]) -> [u8] {
  if text.size > 0 and text[0] == '/' { text[1..] } else { text }
}

// Whether `path[start..end]` can be cut into one part for each symbol of `text[from..to]`.
spec fn describes(text: [u8], from: Int, to: Int, path: [u8], start: Int, end: Int) -> Bool {
  decreases text.size - from

  if from >= to or not (0 <= from < text.size) { return from == to and start == end }
  any cut in start..end + 1 {
    stands_for(text, from, path, start, cut)
      and describes(text, symbol_end(text, from), to, path, cut, end)
  }
}

// Whether the symbol at `at` can stand for `path[start..end]`.
spec fn stands_for(text: [u8], at: Int, path: [u8], start: Int, end: Int) -> Bool {
  if not (0 <= at < text.size and 0 <= start <= end <= path.size) { return false }
  if text[at] != '*' {
    return end == start + 1 and path[start] == text[symbol_end(text, at) - 1]
  }

  if stars_end(text, at) == at + 1 {
    return every inside in start..end { path[inside] != '/' }
  }

  if is_any_folders(text, at) { end == start or path[end - 1] == '/' } else { true }
}

spec fn symbol_end(text: [u8], at: Int) -> Int {
  claim at < result
  claim if 0 <= at < text.size { result <= text.size }

  if not (0 <= at < text.size) { return at + 1 }
  if text[at] == '*' {
    return stars_end(text, at) + if is_any_folders(text, at) { 1 } else { 0 }
  }

  if text[at] == '\\' and at + 1 < text.size { at + 2 } else { at + 1 }
}

// Whether a name begins at `at` with two or more stars and then a slash.
spec fn is_any_folders(text: [u8], at: Int) -> Bool {
  end = stars_end(text, at)
  0 <= at and at + 2 <= end < text.size and text[end] == '/' and (at == 0 or text[at - 1] == '/')
}

spec fn stars_end(text: [u8], at: Int) -> Int {
  decreases text.size - at
  claim at <= result
  claim if 0 <= at <= text.size { result <= text.size }

  if 0 <= at < text.size and text[at] == '*' { stars_end(text, at + 1) } else { at }
}

// Whether the byte at `at` comes after a backslash that isn't itself escaped.
pub spec fn is_escaped(text: [u8], at: Int) -> Bool {
  decreases at

  0 < at <= text.size and text[at - 1] == '\\' and not is_escaped(text, at - 1)
}

// Whether there's a star at `at` that isn't escaped.
spec fn is_wild(text: [u8], at: Int) -> Bool {
  0 <= at < text.size and text[at] == '*' and not is_escaped(text, at)
}

// `text[at..]`, without each backslash that escapes a byte.
spec fn unescaped(text: [u8], at: Int) -> [u8] {
  decreases text.size - at

  if not (0 <= at < text.size) { return [] }
  rest = unescaped(text, at + 1)
  if at + 1 < text.size and is_escaped(text, at + 1) { rest } else { [text[at]] + rest }
}
