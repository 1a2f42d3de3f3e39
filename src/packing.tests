type PartBytes = Int where 1 <= it <= 40

test "what's packed reads back, wherever the parts end" (accesses: List<Access>, size: PartBytes) {
  lines = accesses.map(access => "{if access.is_write { "w" } else { "r" }} {access.page}")
  packed = pack(lines.join("\n"), size)
  expect unpack(packed) == accesses and packed.accesses == accesses.size
  expect packed.parts.all(part => 0 < part.size <= size + 10)
}

test "a bad line isn't packed" { expect pack("r 1\nr") fails BadLine { number: 2 } }
