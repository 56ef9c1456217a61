const longest = 7

// Every text of up to `longest` characters from the alphabet, but for the empty one.
fn all_words(alphabet: Str) -> List<Text> {
  var words: List<Text> = [""], at = 0
  while words[at].size < longest {
    for char in alphabet.chars { words.push("{words[at]}{char}") }
    at += 1
  }

  words[1..]
}

// Builds the short names from their parts, as README.md describes them.
fn all_names() -> Set<Text> {
  parts = all_words("a-").filter(part => part.has('a'))
  var names = Set<Text>(), handles: List<Text> = parts.map(part => "@{part}")
  while handles.pop() is some(handle) {
    if handle.size > longest { continue }
    names.add(handle)
    for part in parts { handles.push("{handle}/{part}") }
  }

  for user in parts {
    for host in parts { names.add("{user}@{host}") }
  }

  names
}

test "a short word is a name only if it can be built from parts" {
  names = all_names()
  expect not is_name("")
  for word in all_words("a-@/,") { expect (word, is_name(word)) == (word, names.has(word)) }
}

test "a part has only ASCII letters, digits and four marks, and isn't only marks" {
  letters_and_digits = "abcdefghijklmnopqrstuvwxyzABCDEFGHIJKLMNOPQRSTUVWXYZ0123456789"
  (before, after) = each(("@", ""), ("@org/", "/team"), ("", "@host"), ("user@", ""))
  for code in 0..0x800 {
    char = "{Char.of(u32(code)) else panic("it's no surrogate")}"
    is_enough = letters_and_digits.contains(char)
    is_allowed = is_enough or "._-+".contains(char)
    expect (char, is_name("{before}{char}{after}")) == (char, is_enough)
    expect (char, is_name("{before}x{char}{after}")) == (char, is_allowed)
  }
}
