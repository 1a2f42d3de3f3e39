// The form in which a trace is kept for replays. Each access is a byte that says whether it's a
// write, and then its page as a varint, which comes to about half the size of its line at most.
import cursor
import leb128
import ./reclaimer { Access }
import ./trace_format

// Each part has whole accesses, and is small enough to be one row.
pub data Packed { accesses: Int = 0, parts: List<List<u8>> = [] }

// Fails at the first line of `contents` that isn't in the trace format.
pub fn pack(contents: [u8], part_bytes: Size = 256 << 10) -> Packed {
  var packed = Packed {}, part = List<u8>()
  trace_format.each_access(contents, access => {
    part.push(if access.is_write { 'w' } else { 'r' })
    leb128.put(edit part, access.page)
    packed.accesses += 1
    if part.size >= part_bytes { packed.parts.push(replace(edit part, [])) }
  })

  if not part.is_empty() { packed.parts.push(part) }
  packed
}

pub fn each_access(part: [u8], visit: fn(Access)) {
  var reader = cursor.new(part)
  while not reader.is_at_end() {
    is_write = reader.u8() == 'w'
    visit(Access { page: reader.varint(), is_write })
  }
}
