import ./packing { BadLine, unpack }

fn accesses_in(contents: [u8]) -> List<Access> { unpack(packing.pack(contents)) }

test "comments, blank lines, tabs, capitals and CR LF are allowed" {
  contents = "# captured on Monday\n\nr 1\r\n  W\t0x1F  # the heap\nR 007\nw 0"
  expect accesses_in(contents) == [
    Access { page: 1, is_write: false },
    Access { page: 31, is_write: true },
    Access { page: 7, is_write: false },
    Access { page: 0, is_write: true },
  ]
}

test "a page number may take all of 64 bits" {
  line = each("r 18446744073709551615", "r 0xffffffffffffffff")
  expect accesses_in(line) == [Access { page: u64.max_value(), is_write: false }]
}

test "a bad line is named by its number" {
  line = each(
    "r",
    "1",
    "r1",
    "x 1",
    "read 1",
    "1 r",
    "r 1 2",
    "r -1",
    "r +1",
    "r 1.5",
    "r 1f",
    "r 0x",
    "r 0xg",
    "r #1",
    "r 1\rw 2",
    "r\r1",
    "\rr 1",
    "r 1\r # why",
    "# note\r  r 1",
    "r 18446744073709551616",
    "r 0x10000000000000000",
  )
  expect accesses_in("r 1\n\n# note\n{line}\nr 2\n") fails BadLine { number: 4 }
}

test "what's written reads back" (accesses: List<Access>, is_hex: Bool) {
  lines = accesses.map(access => {
    kind = if access.is_write { "w" } else { "r" }
    if is_hex { "{kind} 0x{access.page.hex(1)}\n" } else { "{kind} {access.page}\n" }
  })

  expect accesses_in(lines.join("")) == accesses
}

table LineEnd | text: Str   | has_line_feed: Bool {
  lf          | "\n"        | true
  cr_lf       | "\r\n"      | true
  spaced      | "\r \t\r\n" | true
  cr          | "\r"        | false
  cr_indented | "\r  "      | false
}

table Content | text: Str   | is_access: Bool {
  access      | "r 1"       | true
  commented   | "w 2 # why" | true
  comment     | "# note"    | false
}

test "however its lines end, a file is refused or has all of its accesses" (
  lines: List<(Content, LineEnd)>,
) {
  contents = lines.map(((content, end)) => "{content.text}{end.text}").join("")
  if lines.find_where(((_, end)) => not end.has_line_feed) is some(at) and at < lines.size - 1 {
    expect accesses_in(contents) fails BadLine { number } and number == at + 1
  } else {
    expect accesses_in(contents).size == lines.count(((content, _)) => content.is_access)
  }
}

test "any bytes are either read or refused" (contents: List<u8>) {
  line_count = contents.count(byte => byte == '\n') + 1
  count = (accesses_in(contents).size) catch bad { bad.number }
  expect count <= line_count
}
