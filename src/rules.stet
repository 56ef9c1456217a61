// The rules file, and the owners that it gives to each path.
import unicode
import ./names { Owner, is_name }
import ./patterns { Pattern, is_escaped }
import ./tree { RawPath }

// How a message points to a rule: by its line, and its pattern just as that line has it.
pub data Source { line_number: Int, written: Text }

pub type Rule {
  pub readonly source: Source,
  pub readonly pattern: Pattern,
  pub readonly owners: Set<Owner>,
}
  claim identical(@pattern, Pattern.parse(@source.written))

// What two rules have in common if they're alike. A Map's key can't hold a Set.
pub data Likeness { written: Text, sorted_owners: List<Owner> }

// A line that has to be mended before the rules can be saved.
pub data Mistake { line_number: Int, problem: Problem }

pub type Problem =
  | not_utf8
  | not_a_name(Text)  // the line's first such word

// Returns the file's rules in order. Any line that isn't blank or a comment is a rule. Lines are
// numbered from 1, counting those too.
pub fn parse(text: Str) -> List<Rule> {
  spec lines = text.lines()
  claim identical(
    result,
    range_list(0, lines.size).filter_map(index => parse_line(lines[index], index + 1)),
  )

  claim result.all_distinct(rule => rule.source.line_number)

  var rules = List<Rule>()
  for index, line in text.lines() {
    if parse_line(line, index + 1) is some(rule) { rules.push(rule) }
  }

  rules
}

fn parse_line(line: Str, line_number: Int) -> Rule? {
  spec text = line.trim_start()
  spec end = pattern_end(text, 0)
  claim (result is none) == (text.is_empty() or text[0] == '#')
  claim if result is some(rule) {
    rule.source.line_number == line_number and rule.source.written == text[..end]
  }

  claim if result is some(rule) {
    identical(rule.pattern, Pattern.parse(text[..end])) and every owner: Owner {
      rule.owners.has(owner) == lists(unicode.words(text[end..]), owner)
    }
  }

  (written, words) = try split_rule(line)
  var owners = Set<Owner>()
  for word in words {
    if is_name(word) { owners.add(word) }
  }

  Rule { source: Source { line_number, written }, pattern: Pattern.parse(written), owners }
}

pub spec fn Rule.is_like(self, other: Rule) -> Bool {
  @source.written == other.source.written and @owners == other.owners
}

pub fn Rule.likeness(self) -> Likeness {
  Likeness { written: @source.written, sorted_owners: @owners.keys().sorted() }
}

pub proof fn likeness_tells_alike(a: Rule, b: Rule) {
  claim (a.likeness() == b.likeness()) == a.is_like(b)

  if a.owners == b.owners {
    same_members_sorted(a.likeness().sorted_owners, b.likeness().sorted_owners, (x, y) => x < y)
  }
}

// Returns them in order. Lines are numbered from 1, counting blank lines and comments.
pub fn find_mistakes(text: Str) -> List<Mistake> {
  claim result.is_empty() == text.lines().all(is_sound)

  // That's about each line. This adds that splitting the text into lines loses no U+FFFD.
  claim if result.is_empty() { not is_spoiled(text) }

  proof some_line_is_spoiled(text)

  var mistakes = List<Mistake>()
  for index, line in text.lines() {
    if problem_in(line) is some(problem) {
      mistakes.push(Mistake { line_number: index + 1, problem })
    }
  }

  mistakes
}

spec fn is_sound(line: Str) -> Bool { not is_spoiled(line) and lists_only_names(line) }

fn problem_in(line: Str) -> Problem? {
  claim (result is none) == is_sound(line)

  if is_spoiled(line) { return :not_utf8 }
  (_, words) = try split_rule(line)
  :not_a_name(try words.first_where(word => not is_name(word)))
}

// Bytes that aren't UTF-8 come from the editor as U+FFFD, and can't be told from a real one.
fn is_spoiled(text: Str) -> Bool {
  claim result == utf8_chars(text).has(0xfffd)

  text.char_list().has('\u{fffd}')
}

proof fn some_line_is_spoiled(text: Str) {
  claim if is_spoiled(text) { text.lines().any(line => is_spoiled(line)) }

  utf8_chars_lines(text, code => code == 0xfffd)
  prove if is_spoiled(text) { utf8_chars(text).filter(code => code == 0xfffd).has(0xfffd) }
}

// Returns a rule's pattern and the words that are meant as its owners, or none if the line is blank
// or a comment.
fn split_rule(line: Str) -> (Str, List<Str>)? {
  (pattern, rest) = cut_pattern(line.trim_start())
  if pattern.is_empty() or pattern.starts_with("#") { return none }

  (pattern, listed_words(rest))
}

// Where the first white space is, from `at` on, that no backslash escapes.
spec fn pattern_end(line: [u8], at: Int) -> Int {
  decreases line.size - at

  if not (0 <= at < line.size) or (line[at].is_space() and not is_escaped(line, at)) { return at }
  pattern_end(line, at + 1)
}

// Whether the word can be seen, and comes before any comment.
spec fn lists(words: [Str], word: Str) -> Bool {
  can_be_seen(word) and any at, found in words {
    found == word and every earlier in words[..at + 1] { not earlier.starts_with("#") }
  }
}

spec fn can_be_seen(word: Str) -> Bool {
  any char in word.chars {
    not char.is_space() and not unicode.is_default_ignorable(char)
  }
}

// Whether each word that's listed between the line's pattern and its comment is a name.
pub spec fn lists_only_names(line: Str) -> Bool {
  text = line.trim_start()
  if text.is_empty() or text[0] == '#' { return true }
  words = unicode.words(text[pattern_end(text, 0)..])
  every word in words { not lists(words, word) or is_name(word) }
}

fn cut_pattern(line: Str) -> (Str, Str) {
  claim result.0.bytes == line.bytes[..pattern_end(line, 0)]
  claim result.1.bytes == line.bytes[pattern_end(line, 0)..]

  var follows_escape = false
  for at, byte in line.bytes {
    invariant follows_escape == is_escaped(line, at)
      and pattern_end(line, at) == pattern_end(line, 0)

    if byte.is_space() and not follows_escape { return (line[..at], line[at..]) }
    follows_escape = byte == '\\' and not follows_escape
  }

  (line, "")
}

fn listed_words(text: Str) -> List<Str> {
  claim every word: Text { result.has(word) == lists(unicode.words(text), word) }

  words = unicode.words(text)
  var listed = List<Str>()
  for at, word in words {
    invariant every found: Text {
      listed.has(found) == (can_be_seen(found) and words[..at].has(found))
    }

    if word.starts_with("#") { break }
    if not word.chars.all(is_blank) { listed.push(word) }
  }

  listed
}

fn is_blank(char: Char) -> Bool { char.is_space() or unicode.is_default_ignorable(char) }

// It's an empty set if no rule matches, or if the last one that does names nobody.
pub spec fn owners_of(rules: [Rule], path: RawPath) -> Set<Owner> {
  claim every index, rule in rules {
    if rule.pattern.fits(path) and rules[index + 1..].all(later => not later.pattern.fits(path)) {
      result == rule.owners
    }
  }

  claim if rules.all(rule => not rule.pattern.fits(path)) { result.is_empty() }

  owners_at(rules, deciding_rule(rules, path))
}

// The position of the last rule that matches.
pub spec fn deciding_rule(rules: [Rule], path: RawPath) -> Int? {
  claim (result is none) == rules.all(rule => not rule.pattern.fits(path))
  claim if result is some(at) {
    0 <= at < rules.size
      and rules[at].pattern.fits(path)
      and every later in at + 1..rules.size { not rules[later].pattern.fits(path) }
  }

  rules.find_last_where(rule => rule.pattern.fits(path))
}

pub fn owners_at(rules: [Rule], position: Int?) -> Set<Owner> {
  if position is some(at) { rules[at].owners } else { Set() }
}
