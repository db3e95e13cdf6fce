import sim
import ./bench { Bench }
import ./layout
import ./mapping { VolumeMap }
import ./pebble { Care }
import ./samples { Sample }
import ./volume { Volume }

// Maps a volume of 4 blocks of 8 bytes, which starts with these bytes and a structure named root.
pub fn tiny_volume(bytes: [u8], structures: Str) -> (VolumeMap, Volume) {
  parsed = layout.parse("block_size 8\nblocks 4\nhas root at 0\n{structures}")
  var volume = Volume.new(parsed.geometry)
  for at, byte in bytes { volume.set_byte(at, byte) }
  volume.share_blocks()
  (VolumeMap.new(parsed, volume), volume)
}

// A volume of zeros with 16 one-byte fields. Some are checksums, whose ends may depend on any of
// the others, or with plain lengths only on those that aren't checksums. It's none if they cover
// each other in a circle.
pub fn any_checksummed_volume(has_plain_lengths: Bool = false) -> (VolumeMap, Volume)? {
  kinds = List.filled_by(16, _ => sim.one_of(["count", "block", "checksum"]))
  var fields = "structure root\n"
  for at, kind in kinds {
    (from, length_at) = (Sim.below(16), Sim.below(16))
    may_vary = not (has_plain_lengths and kinds[length_at] == "checksum")
    length = if may_vary and Sim.below(2) == 1 { " + u8[{length_at}]" } else { "" }
    span = if kind == "checksum" {
      " sum8 from {from} to {from + Sim.below(4)}{length}"
    } else {
      ""
    }

    fields.add("{at} u8 f{at} {kind}{span}\n")
  }

  tiny_volume([], fields) catch _ { return none }
}

pub fn pebble_bench(sample: Sample, care: Care = :trusting, allowance: Size? = none) -> Bench {
  Bench.new(:sample(sample), layout.parse(pebble.layout_text), allowance, (script, edit device) => {
    pebble.run(care, script, edit device)
  })
}
