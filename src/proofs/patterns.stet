// Lemmas for the claims about patterns.
part of patterns

// Whether the piece covers the path from `start` to some place that `rest` marks.
spec fn reaches(piece: Piece, path: [u8], rest: [Bool], start: Int) -> Bool {
  any end in start..rest.size { covers(piece, path, start, end) and rest[end] }
}

spec fn reaches_past_slash(path: [u8], rest: [Bool], start: Int) -> Bool {
  any end in start + 1..rest.size { 0 < end <= path.size and path[end - 1] == '/' and rest[end] }
}

proof fn literals_appear(pieces: [Piece], path: [u8], start: Int) {
  decreases pieces.size
  claim if spells(pieces, path, start) {
    every piece in pieces {
      if piece is :literal(bytes) { path.contains(bytes) }
    }
  }

  if pieces.size == 0 { return }
  prove every end in start..path.size + 1 {
    if covers(pieces[0], path, start, end) and spells(pieces[1..], path, end) {
      every piece in pieces {
        if piece is :literal(bytes) { path.contains(bytes) }
      }
    }
  } by {
    literals_appear(pieces[1..], path, end)
  }
}

// The bytes that the symbols from `at` to the next wildcard stand for.
spec fn literal_at(text: [u8], at: Int) -> [u8] {
  decreases text.size - at

  if not (0 <= at < text.size) or text[at] == '*' { return [] }
  [text[symbol_end(text, at) - 1]] + literal_at(text, symbol_end(text, at))
}

spec fn literal_end(text: [u8], at: Int) -> Int {
  decreases text.size - at
  claim at <= result
  claim if 0 <= at <= text.size { result <= text.size }

  if 0 <= at < text.size and text[at] != '*' { literal_end(text, symbol_end(text, at)) } else { at }
}

// Whether this is the piece that begins at `at`.
spec fn is_piece(piece: Piece, text: [u8], at: Int) -> Bool {
  0 <= at < text.size and match piece {
    :literal(bytes) => text[at] != '*' and bytes == literal_at(text, at)
    :star => stars_end(text, at) == at + 1
    :double_star => stars_end(text, at) > at + 1 and not is_any_folders(text, at)
    :folders => is_any_folders(text, at)
  }
}

spec fn piece_end(text: [u8], at: Int) -> Int {
  if text.get(at) == '*' { symbol_end(text, at) } else { literal_end(text, at) }
}

// Whether these are the pieces of `text[from..to]`.
spec fn are_pieces(pieces: [Piece], text: [u8], from: Int, to: Int) -> Bool {
  decreases pieces.size

  if pieces.size == 0 { return from == to }
  is_piece(pieces[0], text, from) and are_pieces(pieces[1..], text, piece_end(text, from), to)
}

proof fn one_more_piece(pieces: [Piece], piece: Piece, text: [u8], from: Int, to: Int) {
  require are_pieces(pieces, text, from, to), is_piece(piece, text, to)
  decreases pieces.size
  claim are_pieces(pieces + [piece], text, from, piece_end(text, to))

  if pieces.size == 0 { return }
  one_more_piece(pieces[1..], piece, text, piece_end(text, from), to)
}

// Whether `text[at..]` describes `path[start..]`.
spec fn describes_rest(text: [u8], at: Int, path: [u8], start: Int) -> Bool {
  describes(text, at, text.size, path, start, path.size)
}

proof fn literal_keeps_meaning(text: [u8], at: Int, path: [u8], start: Int) {
  require 0 <= at <= text.size, 0 <= start <= path.size
  decreases text.size - at

  spec end = start + literal_at(text, at).size
  claim describes_rest(text, at, path, start)
    == (end <= path.size
      and path[start..end] == literal_at(text, at)
      and describes_rest(text, literal_end(text, at), path, end))

  if at == text.size or text[at] == '*' { return }

  if start < path.size {
    literal_keeps_meaning(text, symbol_end(text, at), path, start + 1)
  }
}

proof fn pieces_keep_meaning(pieces: [Piece], text: [u8], at: Int, path: [u8], start: Int) {
  require are_pieces(pieces, text, at, text.size), 0 <= start <= path.size
  decreases pieces.size
  claim spells(pieces, path, start) == describes_rest(text, at, path, start)

  if pieces.size == 0 { return }
  spec next = piece_end(text, at)
  prove every end in start..path.size + 1 {
    spells(pieces[1..], path, end) == describes_rest(text, next, path, end)
  } by {
    pieces_keep_meaning(pieces[1..], text, next, path, end)
  }

  if pieces[0] is :literal(bytes) { literal_keeps_meaning(text, at, path, start) }
}

proof fn plain_text_is_one_literal(text: [u8], at: Int) {
  require 0 <= at <= text.size, at == text.size or not is_escaped(text, at)
  require every other in 0..text.size { not is_wild(text, other) }
  decreases text.size - at
  claim literal_end(text, at) == text.size and literal_at(text, at) == unescaped(text, at)
  claim if not text.has('\\') { unescaped(text, at) == text[at..] }

  if at == text.size { return }
  plain_text_is_one_literal(text, symbol_end(text, at))
}

proof fn stars_are_wild(text: [u8], at: Int) {
  require is_wild(text, at)
  decreases text.size - at
  claim every star in at..stars_end(text, at) { is_wild(text, star) }
  claim not is_escaped(text, stars_end(text, at))

  if text.get(at + 1) == '*' { stars_are_wild(text, at + 1) }
}

// A symbol begins at the first of a run of stars, so a match can be cut in two there.
proof fn cuts_at_star(text: [u8], at: Int, star: Int, path: [u8], start: Int) {
  require 0 <= at <= star, not is_escaped(text, at), 0 <= start <= path.size
  require is_wild(text, star), not is_wild(text, star - 1)
  decreases star - at
  claim describes_rest(text, at, path, start) == any cut in start..path.size + 1 {
    describes(text, at, star, path, start, cut) and describes_rest(text, star, path, cut)
  }

  if at == star { return }

  if text[at] == '*' { stars_are_wild(text, at) }
  spec next = symbol_end(text, at)
  prove every end in start..path.size + 1 {
    describes_rest(text, next, path, end) == any cut in end..path.size + 1 {
      describes(text, next, star, path, end, cut) and describes_rest(text, star, path, cut)
    }
  } by {
    cuts_at_star(text, next, star, path, end)
  }
}
