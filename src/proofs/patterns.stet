// Lemmas for the claims about patterns.
part of patterns

// Whether the piece covers the path from `start` to some place that `rest` marks.
spec fn reaches(piece: Piece, path: [u8], rest: [Bool], start: Int) -> Bool {
  any end in start..rest.size { covers(piece, path, start, end) and rest[end] }
}

spec fn reaches_past_slash(path: [u8], rest: [Bool], start: Int) -> Bool {
  any end in start + 1..rest.size { 0 < end <= path.size and path[end - 1] == '/' and rest[end] }
}

proof fn literals_appear(pieces: [Piece], path: [u8], start: Int) {
  decreases pieces.size
  claim if spells(pieces, path, start) {
    every piece in pieces {
      if piece is :literal(bytes) { path.contains(bytes) }
    }
  }

  if pieces.size == 0 { return }
  prove every end in start..path.size + 1 {
    if covers(pieces[0], path, start, end) and spells(pieces[1..], path, end) {
      every piece in pieces {
        if piece is :literal(bytes) { path.contains(bytes) }
      }
    }
  } by {
    literals_appear(pieces[1..], path, end)
  }
}

spec fn is_plain(text: [u8]) -> Bool { not text.has('*') and not text.has('\\') }

// Whether the pieces are this text as one literal, and nothing else.
spec fn is_just(pieces: [Piece], text: [u8]) -> Bool {
  if text.size == 0 { return pieces.size == 0 }
  pieces.size == 1 and pieces[0] is :literal(bytes) and bytes == text
}

// Whether the only wildcards are single stars.
spec fn is_narrow(pieces: [Piece]) -> Bool {
  every piece in pieces { piece is :literal(_) | :star }
}

spec fn slashes_in(piece: Piece) -> Int {
  if piece is :literal(bytes) { bytes.count_of('/') } else { 0 }
}

spec fn literal_slashes(pieces: [Piece]) -> Int { pieces.sum(piece => slashes_in(piece)) }

proof fn slashes_are_literal(pieces: [Piece], path: [u8], start: Int) {
  require 0 <= start <= path.size
  decreases pieces.size
  claim if is_narrow(pieces) and spells(pieces, path, start) {
    path[start..].count_of('/') == literal_slashes(pieces)
  }

  if pieces.size == 0 or not is_narrow(pieces) { return }
  prove every end in start..path.size + 1 {
    if covers(pieces[0], path, start, end) and spells(pieces[1..], path, end) {
      path[start..].count_of('/') == literal_slashes(pieces)
    }
  } by {
    slashes_are_literal(pieces[1..], path, end)
  }
}
