import ./faults

fn pebble_described_by(text: Str) -> Subject {
  Subject { driver: :demo(:trusting), layout: layout.parse(text), allowance: none }
}

test "a flat file system isn't asked for folders" {
  subject = pebble_described_by("flat\n{pebble.layout_text}")
  benches = subject.benches(source.chosen([], [], subject.layout.is_flat))
  expect benches.map(bench => bench.name) == ["small", "fragmented", "crowded"]
}

test "a layout that finds nothing is refused" {
  subject = pebble_described_by("block_size 256\nblocks 256")
  expect subject.run_all(subject.benches([:sample(:small)]), Selection {
    fields: [],
    checksums: [:stale],
  }) fails Refusal { message: "the layout finds no fields" }
}

test "every turn is in exactly one share" (size: u8, trials_each: u8) {
  turns = List.filled_by(size, field => {
    Turn { target: faults.Target { field, neighbors: [0, 0] }, first_number: 1 }
  })

  schedule = Schedule { turns, trial_count: turns.size * (trials_each + Int(1)) }
  dealt = shares_of([schedule]).flat_map(share => share.turns_in(schedule))
  expect dealt.sorted_by(turn => turn.target.field) == turns
}
