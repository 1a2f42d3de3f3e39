// Helpers for tests that look inside a packed trace.

pub fn unpack(packed: Packed) -> List<Access> {
  var accesses = List<Access>()
  for part in packed.parts {
    var reader = cursor.new(part)
    while not reader.is_at_end() {
      accesses.push(read_access(edit reader) catch _ { panic("a part has whole accesses") })
    }
  }

  accesses
}
