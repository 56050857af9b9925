// Matches paths against what a mark says, in which `*` is any run of characters and a set such as
// [0-9a-f] is one of its own. Sets are ASCII, so comparing bytes is the same as comparing
// characters.

// Holds nothing if it's backward.
data Range { low: u8, high: u8 }

type Piece = star | byte(u8) | set(List<Range>)

// No star follows another, so a long run of them costs no more than one.
pub type Pattern { pieces: List<Piece> }

fn is_member(byte: u8) -> Bool { byte.is_letter() or byte.is_digit() }

// Returns the ranges of the set that `text` starts with, and how many bytes it takes up.
fn read_set(text: [u8]) -> (List<Range>, Size)? {
  if text.first() != '[' { return none }
  var ranges = List<Range>(), at = 1
  while at < text.size and is_member(text[at]) {
    is_range = at + 2 < text.size and text[at + 1] == '-' and is_member(text[at + 2])
    last = if is_range { at + 2 } else { at }
    ranges.push(Range { low: text[at], high: text[last] })
    at = last + 1
  }

  if at > 1 and text.get(at) == ']' { (ranges, at + 1) } else { none }
}

// Returns the piece that `text` starts with, and how many bytes it takes up.
fn read_piece(text: [u8]) -> (Piece, Size) {
  require text.size > 0

  if text[0] == '*' {
    return (:star, text.find_where(byte => byte != '*') else text.size)
  }

  if read_set(text) is some((ranges, size)) { (:set(ranges), size) } else { (:byte(text[0]), 1) }
}

// Returns none if there's no wildcard in it.
pub fn parse(written: [u8]) -> Pattern? {
  if not written.has('*') and not written.has('[') { return none }
  var pieces = List<Piece>(), at = 0
  while at < written.size {
    (piece, size) = read_piece(written[at..])
    pieces.push(piece)
    at += size
  }

  if pieces.all(piece => piece is :byte(_)) { none } else { Pattern { pieces } }
}

fn Piece.holds(self, byte: u8) -> Bool {
  match self {
    :star => true
    :byte(own) => byte == own
    :set(ranges) => ranges.any(range => range.low <= byte <= range.high)
  }
}

// Returns whether it matches the whole path, or that of a folder at any height above it.
//
// After a mismatch, only the latest star takes another byte, since it can take whatever an earlier
// one could. So the work is bounded by the square of the path's size, however many stars there are.
pub fn Pattern.covers(self, path: [u8]) -> Bool {
  var next = 0, at = 0

  // The piece after the latest star, or 0 if there's been none, and where that star's run ends.
  var after_star = 0, run_end = 0
  loop {
    if next == @pieces.size {
      if at == path.size or path[at] == '/' { return true }
    } else if @pieces[next] is :star {
      next += 1
      after_star = next
      run_end = at
      continue
    } else if at < path.size and @pieces[next].holds(path[at]) {
      next += 1
      at += 1
      continue
    }

    if after_star == 0 or run_end == path.size { return false }
    run_end += 1
    if @pieces.get(after_star) is some(:byte(byte)) { run_end += path[run_end..].find_or_end(byte) }
    next = after_star
    at = run_end
  }
}
