import random

fn is_covered(written: Str, path: Str) -> Bool {
  pattern = parse(written) else panic("it has a wildcard")
  pattern.covers(path)
}

// Returns those of the paths, which are given as words, that are covered.
fn covered(written: Str, paths: Str) -> Text {
  paths.words().filter(path => is_covered(written, path)).join(" ")
}

test "a star is any run of characters or none, with slashes and leading dots" {
  expect covered("*.pem", "a.pem .pem a/b/.c.pem é.pem a.pem.pem")
    == "a.pem .pem a/b/.c.pem é.pem a.pem.pem"
  expect covered("a*b*c", "abc a/b/c abbcc acb ac") == "abc a/b/c abbcc"
  expect covered("ab*ba", "aba abba") == "abba"
}

test "the whole path has to match, and case matters" {
  expect covered("*.pem", "key.pem.txt KEY.PEM key.pe") == ""
  expect covered("img/*", "img img/a old/img/a img2/a") == "img/a"
}

test "a match with a folder covers what's below it" {
  expect covered("*.d", "a.d/b a/b.d/c/d a.dd/b a.dd/b.d/c") == "a.d/b a/b.d/c/d a.dd/b.d/c"
  expect covered("[ab]", "a/x b/y/z ab/x c/a") == "a/x b/y/z"
}

test "a set is one of its characters, and its ranges go by ASCII order" {
  expect covered("[1-3g]", "0 1 2 3 4 g G - 12") == "1 2 3 g"
  expect covered("[0-9a-f]", "0 9 : A a f g é") == "0 9 a f"
  expect covered("[9-a]", `8 9 : Z \ ] _ a b`) == `9 : Z \ ] _ a`
}

test "a backward range holds nothing, not even its ends" {
  expect covered("[c-a]", "a b c - [c-a]") == ""
  expect covered("[c-ax]", "a b c x") == "x"
}

test "every other character stands for itself" {
  written = each("?", `\`, "[", "]", "[]", "[a", "[!a]", "[^a]", "[a-]", "[-a]", "[a-c-e]", "[é]")
  expect parse(written) is none
  expect covered("*x{written}", "x{written} xa xb x- xé x") == "x{written}"
}

test "a backslash, or a bracket that isn't a set's, leaves a wildcard beside it alone" {
  expect covered(`a\*`, `a* a\ a\b`) == `a\ a\b`
  expect covered("[[ab]]", "[a] [b] a a] [") == "[a] [b]"
  expect covered("[a*]", "a * [a] [abc]") == "[a] [abc]"
}

test "many stars take little time, whether they're apart or together" {
  expect not is_covered("{"*a".repeat(1000)}*b", "a".repeat(4000))
  expect is_covered("{"*a".repeat(1000)}*b", "{"a".repeat(4000)}b")

  pattern = parse("{"*".repeat(1_000_000)}b") else panic("it has a wildcard")
  for _ in 0..100_000 { expect not pattern.covers("a/a") }
}

// The rest compares drawn patterns with a slow model, which works on characters and tries every
// way.

fn is_plain(char: Char) -> Bool { char is 'a'..='z' | 'A'..='Z' | '0'..='9' }

// Returns the characters that `inside` lists, or none if a set can't hold that.
fn listed_by(inside: [Char]) -> List<Int>? {
  if inside.is_empty() { return List<Int>() }
  if not is_plain(inside[0]) { return none }
  if listed_by(inside[1..]) is some(rest) { return rest + [Int(inside[0])] }
  [low, '-', high, ..] = inside else return none
  if not is_plain(high) { return none }
  List.filled_by(128, code => code).filter(code => Int(low) <= code <= Int(high))
    + try listed_by(inside[3..])
}

fn slowly_matches(written: [Char], text: [Char]) -> Bool {
  first = written.first() else return text.is_empty()
  if first == '*' {
    return any skipped in 0..=text.size { slowly_matches(written[1..], text[skipped..]) }
  }

  char = text.first() else return false
  if first == '['
      and written.find(']') is some(end)
      and end > 1
      and listed_by(written[1..end]) is some(listed) {
    return listed.has(Int(char)) and slowly_matches(written[end + 1..], text[1..])
  }

  char == first and slowly_matches(written[1..], text[1..])
}

fn slowly_covers(written: Str, path: Str) -> Bool {
  names = path.split('/').list()
  any count in 1..=names.size {
    slowly_matches(written.char_list(), names[..count].join("/").char_list())
  }
}

fn draw_text(edit rng: random.Rng, parts: Str) -> Text {
  choices = parts.words().list()
  List.filled_by(rng.below(7), _ => choices[rng.below(choices.size)]).join("")
}

test "a pattern covers what the slow model says" (seed: u64) {
  var rng = random.new(seed)
  written = draw_text(edit rng, `* * * * a a b / é ? \ [ [a ] b] - [ab] [a-c] [b-a] [A-a] [a-b-c]`)
  pattern = parse(written)
  for _ in 0..50 {
    path = draw_text(edit rng, `a a a a b b b c / / é è [ ] - \ *`)
    is_found = pattern?.covers(path) else "{path}/".starts_with("{written}/")
    expect is_found == slowly_covers(written, path)
  }
}
