fn pebble_described_by(text: Str) -> Subject {
  Subject { driver: :demo(:trusting), layout: layout.parse(text), allowance: none }
}

test "a flat file system isn't asked for folders" {
  benches = pebble_described_by("flat\n{pebble.layout_text}").benches([])
  expect benches.map(bench => bench.sample) == [:small, :fragmented, :crowded]
}

test "a layout that finds nothing is refused" {
  subject = pebble_described_by("block_size 256\nblocks 256")
  expect subject.run_all(subject.benches([:small]), Selection {
    fields: [],
    checksums: [:stale],
  }) fails Refusal { message: "the layout finds no fields" }
}
