// The line format of a trace. Each line is `r PAGE` or `w PAGE`, and `#` starts a comment.
import codec
import sha256
import ./reclaimer { Access }

pub type Line = access(Access) | blank | bad

pub fn read_line(line: [u8]) -> Line {
  claim result == meaning_of(line)

  // In a file whose lines end in a lone CR, a comment would otherwise hide all that follows.
  if line.trim_end().has('\r') { return :bad }

  (text, _comment) = line.cut('#')
  var words = text.words()
  is_write = match words.next() else return :blank {
    "r" | "R" => false
    "w" | "W" => true
    else => return :bad
  }

  page = parse_page(words.next() else return :bad) else return :bad
  if words.next() is none { :access(Access { page, is_write }) } else { :bad }
}

fn parse_page(word: [u8]) -> u64? {
  claim result == page_spelled(word)

  if word.strip_prefix("0x") is some(digits) { digits.parse_digits_u64(16) } else { word.to_u64() }
}

// ## What a file means
// This is README.md's format, for claims.

// `contents` is in the format, and has this SHA-256. No proof can come up with a collision, so it
// takes the uploaded file itself to show that some file does.
pub spec fn is_trace_with(hash: Str, contents: [u8]) -> Bool {
  opaque

  hash.bytes == codec.hex_of(sha256.sha256_of(contents))
    and every line in contents.parts('\n') { meaning_of(line) is not :bad }
}

pub spec fn accesses_of(contents: [u8]) -> List<Access> { accesses_on(contents.parts('\n')) }

pub spec fn accesses_on(lines: [List<u8>]) -> List<Access> {
  lines.flat_map(line => if meaning_of(line) is :access(access) { [access] } else { [] })
}

pub spec fn meaning_of(line: [u8]) -> Line {
  if continues_after_return(line) { return :bad }

  words = line[..line.find_or_end('#')].word_list()
  if words.size == 0 { return :blank }
  if words.size != 2 { return :bad }

  is_read = words[0] == ['r'] or words[0] == ['R']
  is_write = words[0] == ['w'] or words[0] == ['W']
  page = page_spelled(words[1]) else return :bad
  if is_read or is_write { :access(Access { page, is_write }) } else { :bad }
}

spec fn continues_after_return(line: [u8]) -> Bool {
  any at in 0..line.size {
    line[at] == '\r' and any later in at..line.size { not line[later].is_space() }
  }
}

spec fn page_spelled(word: [u8]) -> u64? {
  is_hex = word.size >= 2 and word[0] == '0' and word[1] == 'x'
  (digits, radix) = if is_hex { (word[2..], 16) } else { (word, 10) }
  value = value_of_digits(digits, radix)
  is_number = digits.size > 0 and every digit in digits { digit_of(digit) < radix }
  if is_number and value < 1 << 64 { u64(value) } else { none }
}
