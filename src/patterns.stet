// Path patterns, such as `docs/**/*.md`, and the paths that they match.
part meaning, proofs/patterns

type Piece =
  | literal(List<u8>)
  | star         // `*`
  | double_star  // `**`
  | folders      // `**/`, where a name begins

pub type Pattern { pieces: List<Piece> }

// Whether one piece can stand for `path[start..end]`.
spec fn covers(piece: Piece, path: [u8], start: Int, end: Int) -> Bool {
  0 <= start <= end <= path.size and match piece {
    :literal(bytes) => path[start..end] == bytes
    :star => every at in start..end { path[at] != '/' }
    :double_star => true
    :folders => end == start or path[end - 1] == '/'
  }
}

// Whether `path[start..]` can be cut into one part for each piece.
spec fn spells(pieces: [Piece], path: [u8], start: Int) -> Bool {
  decreases pieces.size

  if pieces.size == 0 { return start == path.size }
  any end in start..path.size + 1 {
    covers(pieces[0], path, start, end) and spells(pieces[1..], path, end)
  }
}

// What `matches` returns, for claims.
pub spec fn Pattern.fits(self, path: [u8]) -> Bool { spells(@pieces, path, 0) }

// Every pattern matches just the paths that its text describes, as meaning.stet defines that.
// The two proofs after this one follow from it. They add that the definition keeps SPEC.md's two
// rules about patterns, which a slip in meaning.stet could break while this one stayed true.
pub proof fn matches_what_it_describes(text: Str, path: [u8]) {
  spec pattern = from_top(text)
  claim Pattern.parse(text).matches(path) == describes(pattern, 0, pattern.size, path, 0, path.size)

  pieces_keep_meaning(Pattern.parse(text).pieces, pattern, 0, path, 0)
}

// A pattern with no wildcard matches the path that it names, and no other.
pub proof fn plain_pattern_names_one_path(text: Str, path: [u8]) {
  spec pattern = from_top(text)

  require every at in 0..pattern.size { not is_wild(pattern, at) }

  claim Pattern.parse(text).matches(path) == (path == unescaped(pattern, 0))
  claim if not text.has('\\') { Pattern.parse(text).matches(path) == (path == pattern) }

  // It matches what it describes, a literal describes only itself, and it's all one literal.
  matches_what_it_describes(text, path)
  literal_keeps_meaning(pattern, 0, path, 0)
  plain_text_is_one_literal(pattern, 0)
}

// A single star never matches across a slash, whatever else is in the pattern. The path has to be
// what comes before the star, then some bytes with no slash, and then what comes after it.
pub proof fn single_star_stays_in_a_name(text: Str, star: Int, path: [u8]) {
  spec pattern = from_top(text)

  require is_wild(pattern, star), not is_wild(pattern, star - 1), not is_wild(pattern, star + 1)

  claim Pattern.parse(text).matches(path) == any start in 0..path.size + 1 {
    describes(pattern, 0, star, path, 0, start) and any end in start..path.size + 1 {
      not path[start..end].has('/')
        and describes(pattern, star + 1, pattern.size, path, end, path.size)
    }
  }

  matches_what_it_describes(text, path)
  cuts_at_star(pattern, 0, star, path, 0)
}

// Reads a pattern, which always starts at the top of the tree. Every text is a pattern, though one
// such as `docs/` matches no file.
pub fn Pattern.parse(text: Str) -> Pattern {
  Pattern { pieces: parse_pieces(text.bytes.strip_prefix("/") else text.bytes) }
}

fn parse_pieces(text: [u8]) -> List<Piece> {
  claim are_pieces(result, text, 0, text.size)

  var pieces = List<Piece>(), at = 0
  while at < text.size {
    invariant are_pieces(pieces, text, 0, at)  // All that's before `at` has been read.

    (piece, end) = if text[at] == '*' { read_wildcard(text, at) } else { read_literal(text, at) }
    proof one_more_piece(pieces, piece, text, 0, at)
    pieces.push(piece)
    at = end
  }

  pieces
}

// Returns the wildcard at `start`, and where it ends. A longer run of stars is the same as two.
fn read_wildcard(text: [u8], start: Size) -> (Piece, Size) {
  require start < text.size and text[start] == '*'
  claim start < result.1 <= text.size
  claim is_piece(result.0, text, start) and result.1 == piece_end(text, start)

  var end = start + 1
  while text.get(end) == '*' { end += 1 }

  if end == start + 1 { return (:star, end) }

  begins_name = start == 0 or text[start - 1] == '/'
  if begins_name and text.get(end) == '/' { (:folders, end + 1) } else { (:double_star, end) }
}

// Returns the text from `start` to the next wildcard, without its escapes, and where it ends.
fn read_literal(text: [u8], start: Size) -> (Piece, Size) {
  require start < text.size
  claim start <= result.1 <= text.size
  claim result.0 is :literal(found) and found == literal_at(text, start)
  claim result.1 == literal_end(text, start)

  var bytes = List<u8>(), end = start
  while end < text.size and text[end] != '*' {
    // What's been read and what's left make up the whole literal.
    invariant bytes + literal_at(text, end) == literal_at(text, start)

    if text[end] == '\\' and end + 1 < text.size { end += 1 }
    bytes.push(text[end])
    end += 1
  }

  (:literal(bytes), end)
}

// Returns the one path that the pattern matches, or none if it has a wildcard.
pub fn Pattern.only_path(self) -> [u8]? {
  claim if result is some(named) {
    every path: List<u8> { @fits(path) == (path == named) }
  }

  match @pieces {
    [] => []
    [:literal(bytes)] => bytes
    else => none
  }
}

// Takes time in proportion to the pattern's length times the path's at worst, since it never
// backtracks. It's inline because a call would add a quarter to the time for a large tree.
pub inline fn Pattern.matches(self, path: [u8]) -> Bool {
  claim result == @fits(path)

  if lacks_a_literal(@pieces, path) { return false }

  var matches_from = List.filled_by(path.size + 1, at => at == path.size)
  for index, piece in reverse @pieces {
    invariant every at in 0..path.size + 1 {
      matches_from[at] == spells(@pieces[index..], path, at)
    }

    matches_from = match_before(piece, path, matches_from)
  }

  matches_from[0]
}

// Most rules don't match most files, and this finds that out without allocating.
fn lacks_a_literal(pieces: [Piece], path: [u8]) -> Bool {
  claim if result { not spells(pieces, path, 0) }

  proof literals_appear(pieces, path, 0)

  if pieces.first() is some(:literal(prefix)) and not path.starts_with(prefix) { return true }
  pieces.any(piece => piece is :literal(bytes) and not path.contains(bytes))
}

// `rest[at]` says whether the pieces after this one match `path[at..]`. The result says the same
// with this piece in front of them.
fn match_before(piece: Piece, path: [u8], rest: [Bool]) -> List<Bool> {
  require rest.size == path.size + 1
  claim result.size == rest.size
  claim every at in 0..rest.size { result[at] == reaches(piece, path, rest, at) }

  var matches_from = copy rest

  match piece {
    :literal(bytes) => for at in 0..rest.size {
      matches_from[at] = path[at..].starts_with(bytes) and rest[at + bytes.size]
    }
    :star => for at in reverse 0..path.size {
      matches_from[at] = rest[at] or (path[at] != '/' and matches_from[at + 1])
    }
    :double_star => for at in reverse 0..path.size {
      matches_from[at] = rest[at] or matches_from[at + 1]
    }
    :folders => {
      var matches_after_slash = false
      for at in reverse 0..path.size {
        invariant matches_after_slash == reaches_past_slash(path, rest, at)

        if path[at] == '/' and rest[at + 1] { matches_after_slash = true }
        matches_from[at] = rest[at] or matches_after_slash
      }
    }
  }

  matches_from
}
