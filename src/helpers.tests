import sim
import ./bench { Bench }
import ./layout
import ./mapping { VolumeMap }
import ./pebble { Care }
import ./samples { Sample }
import ./volume { Volume }

// Maps a volume of 4 blocks of 8 bytes, which starts with these bytes and a structure named root.
pub fn tiny_volume(bytes: [u8], structures: Str) -> (VolumeMap, Volume) {
  parsed = layout.parse("block_size 8\nblocks 4\nhas root at 0\n{structures}")
  var volume = Volume.new(parsed.geometry)
  for at, byte in bytes { volume.set_byte(at, byte) }
  volume.share_blocks()
  (VolumeMap.new(parsed, volume), volume)
}

// A volume of zeros with 16 one-byte fields. Some are checksums, whose ends may depend on any of
// the others. It's none if those cover each other in a circle.
pub fn any_checksummed_volume() -> (VolumeMap, Volume)? {
  var fields = "structure root\n"
  for at in 0..16 {
    from = Sim.below(16)
    to = "{from + Sim.below(4)}{sim.one_of(["", " + u8[{Sim.below(16)}]"])}"
    kind = sim.one_of(["count", "block", "checksum sum8 from {from} to {to}"])
    fields.add("{at} u8 f{at} {kind}\n")
  }

  tiny_volume([], fields) catch _ { return none }
}

pub fn pebble_bench(sample: Sample, care: Care = :trusting, allowance: Size? = none) -> Bench {
  Bench.new(sample, layout.parse(pebble.layout_text), allowance, (script, edit device) => {
    pebble.run(care, script, edit device)
  })
}
