// The form in which a trace is kept for replays. Each access is a byte that says whether it's a
// write, and then its page as a varint, which comes to about half the size of its line at most.
import codec
import cursor
import leb128
import sha256
import ./reclaimer { Access }
import ./trace_format { accesses_of, accesses_on, meaning_of }

// The accesses of the file that has this SHA-256. Each part is small enough to be one row.
pub type Packed {
  pub readonly sha256: Text,
  pub readonly accesses: Int,
  pub readonly parts: List<List<u8>>,
}
  claim are_from_file(@parts, @sha256) and @accesses == @parts.flat_map(unpacked).size

pub data BadLine { number: Int }

// Fails at the first line of `contents` that isn't in the trace format.
pub fn pack(contents: [u8], part_bytes: Size = 256 << 10) -> Packed {
  spec lines = contents.parts('\n')
  claim succeeds == every line in lines { meaning_of(line) is not :bad }
  claim if fails BadLine { number } {
    1 <= number <= lines.size
      and meaning_of(lines[number - 1]) is :bad
      and every line in lines[..number - 1] { meaning_of(line) is not :bad }
  }

  claim if succeeds { trace_format.is_trace_with(result.sha256, contents) }
  claim if succeeds {
    hold(result.parts, accesses_on(lines)) and result.accesses == accesses_on(lines).size
  }

  var parts = List<List<u8>>(), part = List<u8>(), accesses = 0, number = 0
  spec var in_part = List<Access>()
  for line in contents.split('\n') {
    invariant 0 <= number <= lines.size and _rest.remaining() == lines[number..]
    invariant every earlier in lines[..number] { meaning_of(earlier) is not :bad }
    invariant part == in_part.flat_map(bytes_of)
    invariant every done in parts { is_whole(done) }
    invariant parts.flat_map(unpacked) + in_part == accesses_on(lines[..number])
    invariant accesses == accesses_on(lines[..number]).size

    number += 1
    access = match trace_format.read_line(line) {
      :access(found) => found
      :blank => continue
      :bad => fail BadLine { number }
    }

    put_access(edit part, access)
    spec in_part = in_part + [access]
    accesses += 1
    if part.size >= part_bytes {
      proof reads_back(in_part)
      parts.push(replace(edit part, []))
      spec in_part = []
    }
  }

  proof reads_back(in_part)
  if not part.is_empty() { parts.push(part) }
  hash = codec.hex(sha256.sha256(contents))
  prove trace_format.is_trace_with(hash, contents) and hold(parts, accesses_of(contents))
  Packed { sha256: hash, accesses, parts }
}

fn put_access(edit part: List<u8>, access: Access) {
  claim part == old part + bytes_of(access)

  part.push(if access.is_write { 'w' } else { 'r' })
  leb128.put(edit part, access.page)
}

pub fn read_access(edit reader: cursor.Cursor) -> Access {
  claim if succeeds {
    unpacked(old reader.rest) == [result] + unpacked(reader.rest)
  }

  claim if succeeds { reader.rest.size < old reader.rest.size }
  claim if is_whole(old reader.rest) and old reader.rest.size > 0 {
    succeeds and is_whole(reader.rest)
  }

  is_write = reader.u8() == 'w'
  Access { page: reader.varint(), is_write }
}

// ## What parts mean

// These parts have just the accesses of the file with this SHA-256.
pub spec fn are_from_file(parts: [List<u8>], hash: Str) -> Bool {
  any contents: List<u8> {
    trace_format.is_trace_with(hash, contents) and hold(parts, accesses_of(contents))
  }
}

// These parts have just these accesses, in order.
pub spec fn hold(parts: [List<u8>], accesses: [Access]) -> Bool {
  parts.flat_map(unpacked) == accesses and every part in parts { is_whole(part) }
}

pub spec fn unpacked(part: [u8]) -> List<Access> {
  decreases part.size

  if part.size == 0 or leb128.end(part[1..], 0) == 0 { return [] }
  first = Access { page: leb128.first(part[1..]), is_write: part[0] == 'w' }
  [first] + unpacked(part[1..][leb128.end(part[1..], 0)..])
}

pub spec fn is_whole(part: [u8]) -> Bool {
  decreases part.size

  part.size == 0
    or (leb128.end(part[1..], 0) > 0 and is_whole(part[1..][leb128.end(part[1..], 0)..]))
}

spec fn bytes_of(access: Access) -> List<u8> {
  [if access.is_write { 'w' } else { 'r' }] + leb128.encoding(Int(access.page))
}

proof fn reads_back(accesses: [Access]) {
  decreases accesses.size

  spec part = accesses.flat_map(bytes_of)
  claim is_whole(part) and unpacked(part) == accesses

  if accesses.size > 0 {
    prove part == bytes_of(accesses[0]) + accesses[1..].flat_map(bytes_of)
    leb128.reads_back(part[1..], accesses[0].page)
    reads_back(accesses[1..])
  }
}
