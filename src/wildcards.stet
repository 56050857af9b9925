// Matches paths against what a mark says, in which `*` is any run of characters and a set such as
// [0-9a-f] is one of its own. Sets are ASCII, so comparing bytes is the same as comparing
// characters.
part proofs/wildcards

spec fn starts_with_member(text: [u8]) -> Bool {
  text.size > 0 and text[0] is 'a'..='z' | 'A'..='Z' | '0'..='9'
}

spec fn starts_with_range(text: [u8]) -> Bool {
  text.size >= 3 and starts_with_member(text) and text[1] == '-' and starts_with_member(text[2..])
}

// The size of the letters, digits and ranges that `text` starts with.
spec fn members_size(text: [u8]) -> Int {
  claim 0 <= result <= text.size

  if starts_with_range(text) { return 3 + members_size(text[3..]) }
  if starts_with_member(text) { 1 + members_size(text[1..]) } else { 0 }
}

spec fn members_hold(text: [u8], byte: u8) -> Bool {
  if starts_with_range(text) {
    return text[0] <= byte <= text[2] or members_hold(text[3..], byte)
  }

  starts_with_member(text) and (text[0] == byte or members_hold(text[1..], byte))
}

spec fn starts_with_set(text: [u8]) -> Bool {
  text.first() == '['
    and starts_with_member(text[1..])
    and text.get(1 + members_size(text[1..])) == ']'
}

// What's written matches the whole of `text`.
pub spec fn matches(written: [u8], text: [u8]) -> Bool {
  decreases written.size + text.size

  if written.is_empty() { return text.is_empty() }
  if written[0] == '*' {
    return matches(written[1..], text) or (text.size > 0 and matches(written, text[1..]))
  }

  if text.is_empty() { return false }
  if starts_with_set(written) {
    members_hold(written[1..], text[0])
      and matches(written[members_size(written[1..]) + 2..], text[1..])
  } else {
    written[0] == text[0] and matches(written[1..], text[1..])
  }
}

spec fn ends_a_name(path: [u8], end: Int) -> Bool { end == path.size or path.get(end) == '/' }

// What's written matches the whole path, or that of a folder at any height above it.
pub spec fn matches_within(written: [u8], path: [u8]) -> Bool {
  any end in 0..=path.size { ends_a_name(path, end) and matches(written, path[..end]) }
}

pub spec fn is_literal(written: [u8]) -> Bool {
  every at in 0..written.size { written[at] != '*' and not starts_with_set(written[at..]) }
}

// Holds nothing if it's backward.
data Range { low: u8, high: u8 }

type Piece = star | byte(u8) | set(List<Range>)

// No star follows another, so a long run of them costs no more than one.
pub type Pattern { pieces: List<Piece> }

pub spec fn Pattern.is_read_from(self, written: [u8]) -> Bool {
  spells(@pieces, 0, written, written.size)
}

fn is_member(byte: u8) -> Bool { byte.is_letter() or byte.is_digit() }

// Returns the ranges of the set that `text` starts with, and how many bytes it takes up.
fn read_set(text: [u8]) -> (List<Range>, Size)? {
  claim (result is not none) == starts_with_set(text)
  claim if result is some((ranges, size)) {
    size == members_size(text[1..]) + 2
      and every byte: u8 { ranges_hold(ranges, byte) == members_hold(text[1..], byte) }
  }

  if text.first() != '[' { return none }
  var ranges = List<Range>(), at = 1
  while at < text.size and is_member(text[at]) {
    invariant members_size(text[1..]) == at - 1 + members_size(text[at..])
    invariant every byte: u8 {
      members_hold(text[1..], byte) == (ranges_hold(ranges, byte) or members_hold(text[at..], byte))
    }

    is_range = at + 2 < text.size and text[at + 1] == '-' and is_member(text[at + 2])
    last = if is_range { at + 2 } else { at }
    ranges.push(Range { low: text[at], high: text[last] })
    at = last + 1
  }

  if at > 1 and text.get(at) == ']' { (ranges, at + 1) } else { none }
}

// Returns the piece that `text` starts with, and how many bytes it takes up.
fn read_piece(text: [u8]) -> (Piece, Size) {
  require text.size > 0
  claim describes(result.0, text) and result.1 == piece_size(text)

  if text[0] == '*' {
    return (:star, text.find_where(byte => byte != '*') else text.size)
  }

  if read_set(text) is some((ranges, size)) { (:set(ranges), size) } else { (:byte(text[0]), 1) }
}

// Returns none if there's no wildcard in it.
pub fn parse(written: [u8]) -> Pattern? {
  claim if result is some(pattern) { pattern.is_read_from(written) }
  claim (result is none) == is_literal(written)

  if not written.has('*') and not written.has('[') { return none }
  var pieces = List<Piece>(), at = 0
  while at < written.size {
    // The pieces so far are what's written before `at`.
    invariant spells(pieces, 0, written, at)
    invariant pieces.all(piece => piece is :byte(_)) == every before in 0..at {
      written[before] != '*' and not starts_with_set(written[before..])
    }

    (piece, size) = read_piece(written[at..])
    proof spells_one_more(pieces, 0, written, at, piece)
    pieces.push(piece)
    at += size
  }

  if pieces.all(piece => piece is :byte(_)) { none } else { Pattern { pieces } }
}

fn Piece.holds(self, byte: u8) -> Bool {
  match self {
    :star => true
    :byte(own) => byte == own
    :set(ranges) => ranges.any(range => range.low <= byte <= range.high)
  }
}

// Returns whether it matches the whole path, or that of a folder at any height above it.
//
// After a mismatch, only the latest star takes another byte, since it can take whatever an earlier
// one could. So the work is bounded by the square of the path's size, however many stars there are.
pub fn Pattern.covers(self, path: [u8]) -> Bool {
  claim every written: Text {
    if @is_read_from(written.bytes) { result == matches_within(written.bytes, path) }
  }

  claim terminates

  prove every written: Text {
    if @is_read_from(written.bytes) {
      fits(@pieces, 0, path, 0) == matches_within(written.bytes, path)
    }
  } by {
    fits_as_written(@pieces, written.bytes, path)
  }

  var next = 0, at = 0

  // The piece after the latest star, or 0 if there's been none, and where that star's run ends.
  var after_star = 0, run_end = 0
  loop {
    invariant 0 <= after_star <= next <= @pieces.size and 0 <= run_end <= at <= path.size
    invariant at - run_end == next - after_star
    invariant after_star == 0 or @pieces[after_star - 1] is :star

    // The only ways left are to go on from here, or to give the latest star a longer run.
    invariant fits(@pieces, 0, path, 0)
      == (fits(@pieces, next, path, at)
        or (after_star > 0 and fits(@pieces, after_star - 1, path, run_end + 1)))
    decreases (path.size - run_end, @pieces.size - next)

    if next == @pieces.size {
      if at == path.size or path[at] == '/' { return true }
    } else if @pieces[next] is :star {
      prove if after_star > 0 and fits(@pieces, after_star - 1, path, run_end + 1) {
        fits(@pieces, next, path, at)
      } by {
        reaches_star(@pieces, after_star - 1, next, path, run_end + 1)
      }

      next += 1
      after_star = next
      run_end = at
      continue
    } else if at < path.size and @pieces[next].holds(path[at]) {
      next += 1
      at += 1
      continue
    }

    if after_star == 0 or run_end == path.size { return false }
    run_end += 1
    if @pieces.get(after_star) is some(:byte(byte)) {
      found = run_end + path[run_end..].find_or_end(byte)
      proof star_skips(@pieces, after_star - 1, byte, path, run_end, found)
      run_end = found
    }

    next = after_star
    at = run_end
  }
}
