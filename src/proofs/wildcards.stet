// Why `covers` agrees with `matches_within`. The pieces spell what was written, `fits` tries every
// way to lay them over a path, and `covers` skips only the ways that can't add a match.
part of wildcards

spec fn ranges_hold(ranges: [Range], byte: u8) -> Bool {
  any range in ranges { range.low <= byte <= range.high }
}

spec fn stars_size(text: [u8]) -> Int {
  claim 0 <= result <= text.size
  claim every at in 0..result { text[at] == '*' }
  claim result == text.size or text[result] != '*'

  if text.first() == '*' { 1 + stars_size(text[1..]) } else { 0 }
}

spec fn piece_size(text: [u8]) -> Int {
  claim text.is_empty() or 1 <= result <= text.size

  if text.first() == '*' { return stars_size(text) }
  if starts_with_set(text) { members_size(text[1..]) + 2 } else { 1 }
}

// `text` starts with this piece.
spec fn describes(piece: Piece, text: [u8]) -> Bool {
  text.size > 0 and match piece {
    :star => text[0] == '*'
    :byte(own) => text[0] == own and own != '*' and not starts_with_set(text)
    :set(ranges) => starts_with_set(text)
      and every byte: u8 { ranges_hold(ranges, byte) == members_hold(text[1..], byte) }
  }
}

// The pieces from `next` on are the first `size` bytes of `text`.
spec fn spells(pieces: [Piece], next: Int, text: [u8], size: Int) -> Bool {
  decreases pieces.size - next

  if not (0 <= next < pieces.size) { return size == 0 }
  describes(pieces[next], text)
    and piece_size(text) <= size
    and spells(pieces, next + 1, text[piece_size(text)..], size - piece_size(text))
}

proof fn spells_one_more(pieces: [Piece], next: Int, text: [u8], size: Int, piece: Piece) {
  require 0 <= next <= pieces.size, 0 <= size < text.size
  require spells(pieces, next, text, size), describes(piece, text[size..])
  claim spells(pieces + [piece], next, text, size + piece_size(text[size..]))
  decreases pieces.size - next

  if next < pieces.size {
    first = piece_size(text)
    spells_one_more(pieces, next + 1, text[first..], size - first, piece)
  }
}

// The pieces from `next` on match the path from `at` to the end of one of its names.
spec fn fits(pieces: [Piece], next: Int, path: [u8], at: Int) -> Bool {
  decreases pieces.size - next + path.size - at

  if not (0 <= next <= pieces.size and 0 <= at <= path.size) { return false }
  if next == pieces.size { return ends_a_name(path, at) }
  if pieces[next] is :star {
    return fits(pieces, next + 1, path, at) or fits(pieces, next, path, at + 1)
  }

  at < path.size and pieces[next].holds(path[at]) and fits(pieces, next + 1, path, at + 1)
}

// Where the match ends, if the pieces fit.
spec fn end_of_fit(pieces: [Piece], next: Int, path: [u8], at: Int) -> Int {
  claim if fits(pieces, next, path, at) { at <= result <= path.size and ends_a_name(path, result) }
  decreases pieces.size - next + path.size - at

  if not (0 <= next < pieces.size and 0 <= at <= path.size) { return at }
  if pieces[next] is not :star { return end_of_fit(pieces, next + 1, path, at + 1) }
  if fits(pieces, next + 1, path, at) {
    end_of_fit(pieces, next + 1, path, at)
  } else {
    end_of_fit(pieces, next, path, at + 1)
  }
}

// One step of `matches`, in terms of the piece that's written first.
proof fn matches_by_piece(piece: Piece, written: [u8], path: [u8], at: Int, end: Int) {
  require describes(piece, written), 0 <= at <= end <= path.size

  spec rest = written[piece_size(written)..]
  claim matches(written, path[at..end])
    == if piece is :star {
      matches(rest, path[at..end]) or (at < end and matches(written, path[at + 1..end]))
    } else {
      at < end and piece.holds(path[at]) and matches(rest, path[at + 1..end])
    }
}

proof fn match_fits(pieces: [Piece], next: Int, written: [u8], path: [u8], at: Int, end: Int) {
  require 0 <= next <= pieces.size, spells(pieces, next, written, written.size)
  require 0 <= at <= end <= path.size, ends_a_name(path, end), matches(written, path[at..end])
  claim fits(pieces, next, path, at)
  decreases pieces.size - next + path.size - at

  if next < pieces.size {
    rest = written[piece_size(written)..]
    matches_by_piece(pieces[next], written, path, at, end)
    if pieces[next] is not :star {
      match_fits(pieces, next + 1, rest, path, at + 1, end)
    } else if matches(rest, path[at..end]) {
      match_fits(pieces, next + 1, rest, path, at, end)
    } else {
      match_fits(pieces, next, written, path, at + 1, end)
    }
  }
}

proof fn fit_matches(pieces: [Piece], next: Int, written: [u8], path: [u8], at: Int) {
  require spells(pieces, next, written, written.size), fits(pieces, next, path, at)
  require 0 <= next <= pieces.size, 0 <= at <= path.size
  claim matches(written, path[at..end_of_fit(pieces, next, path, at)])
  decreases pieces.size - next + path.size - at

  if next < pieces.size {
    rest = written[piece_size(written)..]
    matches_by_piece(pieces[next], written, path, at, end_of_fit(pieces, next, path, at))
    if pieces[next] is not :star {
      fit_matches(pieces, next + 1, rest, path, at + 1)
    } else if fits(pieces, next + 1, path, at) {
      fit_matches(pieces, next + 1, rest, path, at)
    } else {
      fit_matches(pieces, next, written, path, at + 1)
    }
  }
}

proof fn fits_as_written(pieces: [Piece], written: [u8], path: [u8]) {
  require spells(pieces, 0, written, written.size)
  claim fits(pieces, 0, path, 0) == matches_within(written, path)

  if fits(pieces, 0, path, 0) { fit_matches(pieces, 0, written, path, 0) }

  prove every end in 0..=path.size {
    if ends_a_name(path, end) and matches(written, path[..end]) { fits(pieces, 0, path, 0) }
  } by {
    match_fits(pieces, 0, written, path, 0, end)
  }
}

// A later star can take whatever an earlier one could.
proof fn reaches_star(pieces: [Piece], star: Int, later: Int, path: [u8], at: Int) {
  require 0 <= star < later < pieces.size, pieces[star] is :star, pieces[later] is :star
  require every between in star + 1..later { pieces[between] is not :star }
  require fits(pieces, star, path, at)
  claim fits(pieces, later, path, at + later - star - 1)
  decreases path.size - at

  if not fits(pieces, star + 1, path, at) { reaches_star(pieces, star, later, path, at + 1) }
}

// A star's run can only end at the byte that's written after it.
proof fn star_skips(pieces: [Piece], star: Int, byte: u8, path: [u8], from: Int, to: Int) {
  require 0 <= star < pieces.size - 1, pieces[star] is :star, pieces[star + 1] == :byte(byte)
  require 0 <= from <= to <= path.size, every at in from..to { path[at] != byte }
  claim fits(pieces, star, path, from) == fits(pieces, star, path, to)
  decreases to - from

  if from < to { star_skips(pieces, star, byte, path, from + 1, to) }
}

pub proof fn literal_matches_itself(written: [u8], text: [u8]) {
  require is_literal(written)
  claim matches(written, text) == (written == text)

  if written.size > 0 and text.size > 0 { literal_matches_itself(written[1..], text[1..]) }
}

// No key is missed: a star and an ending, as in *.pem, cover each file that ends so, whatever comes
// before.
pub proof fn star_misses_nothing(start: [u8], ending: [u8]) {
  require is_literal(ending)
  claim matches(['*'] + ending, start + ending), matches_within(['*'] + ending, start + ending)

  if start.is_empty() {
    literal_matches_itself(ending, ending)
  } else {
    star_misses_nothing(start[1..], ending)
  }
}
