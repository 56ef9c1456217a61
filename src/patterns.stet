// Path patterns, such as `docs/**/*.md`, and the paths that they match.

type Piece =
  | literal(List<u8>)
  | star         // `*`
  | double_star  // `**`
  | folders      // `**/`, where a name begins

pub type Pattern { pieces: List<Piece> }

// Reads a pattern, which always starts at the top of the tree. Every text is a pattern, though one
// such as `docs/` matches no file.
pub fn Pattern.parse(text: Str) -> Pattern {
  Pattern { pieces: parse_pieces(text.bytes.strip_prefix("/") else text.bytes) }
}

fn parse_pieces(text: [u8]) -> List<Piece> {
  var pieces = List<Piece>(), at = 0
  while at < text.size {
    (piece, end) = if text[at] == '*' { read_wildcard(text, at) } else { read_literal(text, at) }
    pieces.push(piece)
    at = end
  }

  pieces
}

// Returns the wildcard at `start`, and where it ends. A longer run of stars is the same as two.
fn read_wildcard(text: [u8], start: Size) -> (Piece, Size) {
  var end = start + 1
  while text.get(end) == '*' { end += 1 }
  if end == start + 1 { return (:star, end) }

  begins_name = start == 0 or text[start - 1] == '/'
  if begins_name and text.get(end) == '/' { (:folders, end + 1) } else { (:double_star, end) }
}

// Returns the text from `start` to the next wildcard, without its escapes, and where it ends.
fn read_literal(text: [u8], start: Size) -> (Piece, Size) {
  var bytes = List<u8>(), end = start
  while end < text.size and text[end] != '*' {
    if text[end] == '\\' and end + 1 < text.size { end += 1 }
    bytes.push(text[end])
    end += 1
  }

  (:literal(bytes), end)
}

// Takes time in proportion to the pattern's length times the path's at worst, since it never
// backtracks.
pub fn Pattern.matches(self, path: [u8]) -> Bool {
  if lacks_a_literal(@pieces, path) { return false }

  var matches_from = List.filled_by(path.size + 1, at => at == path.size)
  for piece in reverse @pieces { matches_from = match_before(piece, path, matches_from) }
  matches_from[0]
}

// Most rules don't match most files, and this finds that out without allocating.
fn lacks_a_literal(pieces: [Piece], path: [u8]) -> Bool {
  if pieces.first() is some(:literal(prefix)) and not path.starts_with(prefix) { return true }
  pieces.any(piece => piece is :literal(bytes) and not path.contains(bytes))
}

// `rest[at]` says whether the pieces after this one match `path[at..]`. The result says the same
// with this piece in front of them.
fn match_before(piece: Piece, path: [u8], rest: [Bool]) -> List<Bool> {
  require rest.size == path.size + 1

  var matches_from = copy rest
  match piece {
    :literal(bytes) => for at in 0..rest.size {
      matches_from[at] = path[at..].starts_with(bytes) and rest[at + bytes.size]
    }
    :star => for at in reverse 0..path.size {
      matches_from[at] = rest[at] or (path[at] != '/' and matches_from[at + 1])
    }
    :double_star => for at in reverse 0..path.size {
      matches_from[at] = rest[at] or matches_from[at + 1]
    }
    :folders => {
      var matches_after_slash = false
      for at in reverse 0..path.size {
        if path[at] == '/' and rest[at + 1] { matches_after_slash = true }
        matches_from[at] = rest[at] or matches_after_slash
      }
    }
  }

  matches_from
}
