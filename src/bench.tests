import sim
import ./helpers { pebble_bench }
import ./pebble { Care }
import ./place
import ./plain_faults
import ./plain_moves
import ./samples { Sample }

fn Bench.trials(self) -> List<Trial> {
  var trials = List<Trial>()
  for turn in @schedule(_ => true).turns { @add_trials(turn, edit trials) }
  trials.sorted_by(trial => trial.number)
}

fn Bench.run_pebble(self, trial: Trial, care: Care) -> Outcome {
  @run(trial, (script, edit device) => pebble.run(care, script, edit device))
}

// The symptoms of the first trial with this field and error.
fn symptoms_of(care: Care, field: Str, reason: Str, checksums: Checksums) -> List<Symptom> {
  bench = pebble_bench(:small, care)
  trials = bench.trials()
  trial = trials.first_where(trial => {
    bench.field_of(trial.fault).rule.name == field
      and trial.fault.reason.words(bench.map) == reason
      and trial.checksums == checksums
  }) else panic("no such trial")

  verdict.symptoms(bench.checks, bench.run_pebble(trial, care))
}

test "both sample drivers agree with the model on every clean volume" {
  expect pebble_bench(each(Sample.all), each(Care.all)).map.checksums.size > 10
}

test "the volume that a driver gets differs in exactly one field, apart from its checksum" {
  set_time_limit(120s)
  bench = pebble_bench(each(Sample.all))
  for trial in bench.trials() {
    _ = bench.run(trial, (_, edit device) => {
      target = bench.field_of(trial.fault)
      block = target.at / 256
      expect device.volume.written_blocks() == [block]

      // Putting the fields that differ back gives the clean block, so no other byte differs.
      var restored = copy device.volume, others = List<Field>()
      for field in bench.map.fields {
        if field.at / 256 != block { continue }
        right = field.place().read(bench.clean)
        if field.place().read(restored) == right { continue }
        field.place().write(edit restored, right)
        if field.place() != target.place() { others.push(field) }
      }

      expect restored.block(block).bytes() == bench.clean.block(block).bytes()
      expect target.place().read(device.volume) != target.place().read(bench.clean)
      expect others.size == if trial.checksums is :corrected { 1 } else { 0 }
      expect others.all(field => field.rule.kind is :checksum(_))
      Transcript { replies: [] }
    })
  }
}

test "a trial's outcome doesn't depend on the trials before it" {
  bench = pebble_bench(:small)
  trials = bench.trials().filter(trial => trial.number % 41 == 0)
  forward = trials.map(trial => bench.run_pebble(trial, :trusting))
  backward = trials.reversed().map(trial => bench.run_pebble(trial, :trusting))
  expect forward == backward.reversed()
}

test "known errors give their known symptoms" {
  expect symptoms_of(:trusting, "folder.next", "its own block", :stale) == [:noticed]
  expect symptoms_of(:trusting, "folder.next", "its own block", :corrected) == [:overrun]
  expect symptoms_of(:careful, "folder.next", "its own block", :corrected) == [:noticed]
  expect symptoms_of(:trusting, "folder.next", "just past the end", :corrected) == [:stray]
  expect symptoms_of(:careful, "entry.inode", "a neighbor's value", :corrected) == [:silent]
  expect symptoms_of(:trusting, "bitmap.used", "bit 0 cleared", :corrected) == [:spread]
  expect symptoms_of(:careful, "inode.revision", "one more", :corrected) == [:harmless]
}

test "the allowance may be exactly what the clean run takes, but not less" {
  clean_steps = pebble_bench(:small).allowance / default_headroom
  expect pebble_bench(:small, allowance: clean_steps).allowance == clean_steps
  expect pebble_bench(:small, allowance: clean_steps - 1) fails UnfitDriver { .. }
}

test "a driver that's wrong about a clean volume gets no trials" {
  parsed = layout.parse(pebble.layout_text)
  reply: operations.Reply = each(:done, :error(:other))
  expect Bench.new(
    :sample(:small),
    parsed,
    none,
    (script, edit _device) => operations.record(script, _ => reply),
  ) fails UnfitDriver { .. }
}

test "one flaw anywhere in the clean run is enough to refuse a driver" {
  parsed = layout.parse(pebble.layout_text)
  flaw = each(0..5)
  expect Bench.new(:sample(:small), parsed, none, (script, edit device) => {
    var transcript = pebble.run(:trusting, script, edit device)
    last = transcript.replies.size - 1
    if script[0] is :mount {
      match flaw {
        0 => transcript.replies[last] = :as_expected
        1 => transcript.replies[last - 1] = :contents([])
        2 => transcript.replies[1] = :names([])
        3 => _ = device.read(256) catch _ { none }
        else => transcript = Transcript { replies: transcript.replies[..last], stop: :hang }
      }
    }

    transcript
  }) fails UnfitDriver { .. }
}

test "a fault gets two trials just if correcting it changes a checksum" (_seed: u8) {
  (map, clean) = helpers.any_checksummed_volume() else return
  bench = tiny_bench(map, clean)
  trials = bench.trials()
  var expected = List<(Size, List<u8>, Checksums)>()
  for fault in plain_faults.plausible_faults(map, clean) {
    field = map.fields[fault.field].place()
    planted = damage.plant_and_correct(clean, map, field, fault.value)
    ways: List<Checksums> = if planted.corrected.is_empty() {
      [:uncovered]
    } else if not are_accepted(field, map, planted.volume) {
      [:stale, :unfixable]
    } else {
      [:stale, :corrected]
    }

    for checksums in ways { expected.push((fault.field, fault.value, checksums)) }
  }

  expect trials.map(each => (each.fault.field, each.fault.value(map, clean), each.checksums))
    == expected
  for index, trial in trials {
    expect trial.number == index + 1 and bench.trial(index + 1) == trial
  }
}

// Each trial of a tiny volume, with the bytes that its driver would get.
fn planted_volumes(bytes: [u8], structures: Str) -> List<(Checksums, List<u8>)> {
  (map, clean) = helpers.tiny_volume(bytes, structures)
  bench = tiny_bench(map, clean)
  bench.trials().map(trial => {
    (trial.checksums, bench.damage(trial.fault, trial.checksums).volume.bytes(0, bytes.size))
  })
}

fn tiny_bench(map: VolumeMap, clean: Volume) -> Bench {
  plan = Plan.new(map, clean)
  Bench { name: "tiny", rank: 0, clean, map, plan, checks: [], allowance: 1, script: [] }
}

test "a checksum is corrected for a field that's in the same word" {
  planted = planted_volumes([5, 0, 0, 5], """
    structure root
      0 u32 bits 0 to 24 length count
      3 u8               sum    checksum sum8 from 0 to 3
    """)

  expect planted[0] == (:stale, [0, 0, 0, 5])
  expect planted[1] == (:corrected, [0, 0, 0, 0])
}

// Names the bits of the byte at this address as part of some word, which may take in other fields.
fn any_word_around(at: Size, low_bit: Size, end_bit: Size, order: Str) -> Text {
  size = sim.one_of([1, 2, 3, 4, 8])
  before = Sim.below(min(size, at + 1))
  shift = 8 * if order == "big" { size - 1 - before } else { before }
  "{at - before} u{8 * size} bits {shift + low_bit} to {shift + end_bit}"
}

test "a field's trials depend on its bits, and not on the word that they're named in" (_seed: u8) {
  order = each("little", "big")
  var in_bytes = "byte_order {order}\nstructure root\n", in_words = copy in_bytes
  for at in 0..8 {
    if Sim.below(3) == 0 {
      from = Sim.below(8)
      checksum = "{at} u8 f{at} checksum sum8 from {from} to {from + Sim.below(4)}\n"
      in_bytes.add(checksum)
      in_words.add(checksum)
    } else {
      (low_bit, end_bit) = (Sim.below(4), 8 - Sim.below(4))
      in_bytes.add("{at} u8 bits {low_bit} to {end_bit} f{at} count\n")
      in_words.add("{any_word_around(at, low_bit, end_bit, order)} f{at} count\n")
    }
  }

  // A layout whose checksums cover each other in a circle has no trials.
  expected = planted_volumes([0; 16], in_bytes) catch _ { return }
  expect planted_volumes([0; 16], in_words) == expected
}

// The labels of the trials that give a tiny volume's first field this value.
fn labels_for(bytes: [u8], structures: Str, number: u64) -> List<Text> {
  (map, clean) = helpers.tiny_volume(bytes, structures)
  tiny_bench(map, clean)
    .trials()
    .filter(trial => trial.fault.field == 0 and trial.fault.number == number)
    .map(trial => copy trial.checksums.label)
}

test "a trial whose corrections don't all come out right is unfixable" {
  (bytes, checksums, length): (List<u8>, Str, u64) = each(
    // The range leaves the volume.
    ([2, 2], "1 u8 sum checksum sum8 from 0 to length", 255),
    // So does that of a checksum that isn't over the length.
    (
      [2, 2],
      "1 u8 head checksum sum8 from 0 to 1\n2 u8 body checksum sum8 from 3 to 3 + length",
      255,
    ),
    // The two come to cover each other.
    (
      [2, 3, 1, 2, 5],
      "1 u8 inner checksum sum8 from 2 to 2 + length\n4 u8 outer checksum sum8 from 0 to 2",
      3,
    ),
    // The first one's range ends where the second says.
    (
      [2, 0, 2, 0, 0, 7],
      "1 u8 body checksum sum8 from 3 to 3 + head\n2 u8 head checksum sum8 from 0 to 1",
      3,
    ),
  )

  expect labels_for(bytes, "structure root\n0 u8 length size\n{checksums}", length)
    == ["stale", "unfixable"]
}

// Whether a driver that knows the layout would accept this one-byte sum.
fn is_accepted(checksum: mapping.Checksum, map: VolumeMap, volume: Volume) -> Bool {
  span = map.span_of(checksum.rule, checksum.owner, volume) catch _ { return false }
  own = volume.byte(checksum.place.at)
  sum = volume.bytes(span.from, span.to).sum(byte => Int(byte))
  own == u8.wrap(if span.touches(checksum.place) { sum - own } else { sum })
}

fn are_accepted(field: place.Place, map: VolumeMap, volume: Volume) -> Bool {
  map.checksums.all(checksum => checksum.place == field or is_accepted(checksum, map, volume))
}

test "a trial is labeled corrected just if every other checksum is right" (_seed: u8) {
  (map, clean) = helpers.any_checksummed_volume() else return
  bench = tiny_bench(map, clean)
  for trial in bench.trials() {
    if trial.checksums is :uncovered | :stale { continue }
    damaged = bench.damage(trial.fault, trial.checksums).volume
    are_right = are_accepted(bench.field_of(trial.fault).place(), map, damaged)
    expect trial.checksums.label == if are_right { "corrected" } else { "unfixable" }
  }
}

// The label and the first bytes of the second trial that gives the first field this value.
fn second_trial(bytes: [u8], structures: Str, number: u64) -> (Text, List<u8>) {
  (map, clean) = helpers.tiny_volume(bytes, structures)
  bench = tiny_bench(map, clean)
  trial = bench.trials().filter(each => each.fault.field == 0 and each.fault.number == number)[1]
  (trial.checksums.label, bench.damage(trial.fault, trial.checksums).volume.bytes(0, bytes.size))
}

// A length, that many bytes and their sum. `more` has other lines of the root, and `conditions` are
// for the root, its link and the tail.
fn record(more: Str = "", conditions: [Str; 3] = ["1", "1", "1"]) -> Text {
  """
    structure root if {conditions[0]}
      0 u8 length size
      has tail at here + 1 + length if {conditions[1]}
      {more}
    structure tail if {conditions[2]}
      0 u8 sum checksum sum8 from 0 to 1 + root.length
    """
}

test "a checksum that moves is written at its new address, and its old place is left" {
  expect second_trial([2, 5, 7, 14, 0], record(), 1) == ("corrected", [1, 5, 6, 14, 0])
  expect second_trial([2, 5, 7, 14, 0], record(), 3) == ("corrected", [3, 5, 7, 14, 29])
}

test "the checksums over its new place are corrected, and those over its old one stay right" {
  sums = "5 u8 before checksum sum8 from 3 to 4\n6 u8 after checksum sum8 from 4 to 5"
  expect second_trial([2, 5, 7, 14, 0, 14, 0], record(sums), 3)
    == ("corrected", [3, 5, 7, 14, 29, 14, 29])
}

test "it stays where it was if its new place is off the volume, in a field or in use" {
  expect second_trial([2, 5, 7, 14, 0], record(), 255) == ("unfixable", [255, 5, 7, 11, 0])
  expect second_trial([2, 5, 7, 14, 1], record(), 3) == ("unfixable", [3, 5, 7, 15, 1])
  expect second_trial([2, 5, 7, 14, 0], record("4 u8 bits 7 to 8 flag flags"), 3)
    == ("unfixable", [3, 5, 7, 15, 0])
  expect second_trial([2, 5, 7, 14, 0], record("2 u8 other number"), 1)
    == ("unfixable", [1, 5, 7, 6, 0])
}

test "or if the layout no longer leads to it" {
  conditions: [Str; 3] = each(
    ["length != 1", "1", "1"],
    ["1", "length != 1", "1"],
    ["1", "1", "u8[here + 1] == 0"],
    ["1", "1", "sum != 6"],
  )

  expect second_trial([2, 5, 7, 14, 0], record("", conditions), 1) == ("unfixable", [1, 5, 7, 6, 0])
}

test "a condition that reads the moved checksum sees its new value" {
  expect second_trial([2, 5, 7, 14, 0], record("", ["1", "1", "sum != 0"]), 3)
    == ("corrected", [3, 5, 7, 14, 29])
}

test "a damaged pointer forges no checksum at its target" {
  structures = """
    structure root
      0 u8 pointer index
      1 u8 sum checksum sum8 from 0 to 1
      has target at pointer
    structure target
      0 u8 sum checksum sum8 from here + 1 to here + 3
    """

  expect second_trial([3, 3, 0, 9, 4, 5], structures, 2) == ("corrected", [2, 2, 0, 9, 4, 5])
}

test "a checksum whose structure merely fails its condition is corrected in place" {
  structures = "structure root if kind != 0\n0 u8 kind number\n2 u8 sum checksum sum8 from 0 to 2"
  expect second_trial([1, 4, 5], structures, 0) == ("corrected", [0, 4, 4])
}

test "a moved checksum is unfixable once its count leaves it out" {
  structures = """
    structure root
      0 u8 length size
      has tail at here + length + i for length if i == 1
    structure tail
      0 u8 sum checksum sum8 from 0 to 1 + root.length
    """

  expect second_trial([2, 5, 7, 14, 0], structures, 3) == ("corrected", [3, 5, 7, 14, 29])
  expect second_trial([2, 5, 7, 14, 0], structures, 1) == ("unfixable", [1, 5, 7, 6, 0])
}

test "a range is read from where a structure on the way has gone, though the checksum stays" {
  structures = """
    structure root
      0 u8 pointer index
      has body at pointer
    structure body
      0 u8 size size
      has tail at 4
    structure tail
      0 u8 sum checksum sum8 from 0 to body.size
    """

  expect second_trial([1, 2, 4, 9, 3], structures, 2) == ("corrected", [2, 2, 4, 9, 17])
}

test "in any corrected trial, each checksum is right where a driver would look" (_seed: u8) {
  for _ in 0..16 { compare_with_model(plain_moves.any_world()) }
}

fn compare_with_model(world: plain_moves.World) {
  (map, clean) = helpers.tiny_volume(world.clean, world.layout()) catch _ { return }
  bench = tiny_bench(map, clean)
  for trial in bench.trials() {
    if trial.checksums is :uncovered | :stale { continue }
    (place, value) = (bench.field_of(trial.fault).place(), trial.fault.value(map, clean))
    field = (Int(place.at), place.end())
    planted = damage.plant(clean, place, value).bytes(0, 32)
    bytes = bench.damage(trial.fault, trial.checksums).volume.bytes(0, 32)
    if trial.checksums is :corrected {
      expect world.accepts(bytes, field)
      for at, byte in bytes {
        expect byte == planted[at] or world.may_change(at, planted, field)
      }
    } else {
      expect bytes == damage.plant_and_correct(clean, map, place, value).volume.bytes(0, 32)
    }

    match world.fate(planted, field) {
      :corrected(right) => expect (trial.checksums, bytes) == (:corrected, right)
      :unfixable => expect trial.checksums == :unfixable
      :tangled => {}
    }
  }
}
