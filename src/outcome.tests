import ./state { empty_state, save_sample }

fn with_memory(memory: Size) -> Setting { Setting { memory, min: 0, low: 0, high: 0 } }

test "outcomes that are held together come back as they went in" {
  var state = empty_state()
  boot = save_sample(edit state, "red", "boot", "r 1\nr 2\nr 1", 7)
  source = access.packed_parts(state, boot)
  var held = Outcomes(boot)
  for memory in [1, 2] { held.add(work_out(source, with_memory(memory))) }

  for (memory, faults) in [(1, 3), (2, 2)] {
    found = held.get(with_memory(memory)) else panic("it was added")
    expect found.trace == boot and found.setting == with_memory(memory)
    expect found.counts.faults == faults
  }

  expect held.get(with_memory(3)) is none
}
