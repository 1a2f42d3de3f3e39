// The line format of a trace. Each line is `r PAGE` or `w PAGE`, and `#` starts a comment.
import ./reclaimer { Access }

pub data BadLine { number: Int }

// Calls `visit` with each access in turn, until it comes to a line that isn't in the format.
pub fn each_access(contents: [u8], visit: fn(Access)) {
  var number = 0
  for line in contents.split('\n') {
    number += 1
    (text, _comment) = line.cut('#')
    if text.trim().is_empty() { continue }
    visit(parse_access(text) else fail BadLine { number })
  }
}

fn parse_access(text: [u8]) -> Access? {
  var words = text.words()
  is_write = match try words.next() {
    "r" | "R" => false
    "w" | "W" => true
    else => return none
  }

  page = try parse_page(try words.next())
  if words.next() is none { Access { page, is_write } } else { none }
}

fn parse_page(word: [u8]) -> u64? {
  if word.strip_prefix("0x") is some(digits) { digits.parse_digits_u64(16) } else { word.to_u64() }
}
