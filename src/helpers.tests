import ./layout
import ./mapping { VolumeMap }
import ./volume { Volume }

// Maps a volume of 4 blocks of 8 bytes, which starts with these bytes and a structure named root.
pub fn tiny_volume(bytes: [u8], structures: Str) -> (VolumeMap, Volume) {
  parsed = layout.parse("block_size 8\nblocks 4\nhas root at 0\n{structures}")
  var volume = Volume.new(parsed.geometry)
  for at, byte in bytes { volume.set_byte(at, byte) }
  volume.share_blocks()
  (VolumeMap.new(parsed, volume), volume)
}
