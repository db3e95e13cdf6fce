// A block's contents. Most of a small file system's blocks are a little data and a long run of one
// byte, so that run, the gap, isn't stored.

// The gap comes before `kept[gap_at]`, and every byte of it is `fill`.
pub data Block { kept: List<u8>, gap_at: Size = 0, gap_size: Size = 0, fill: u8 = 0 }
  where gap_at <= kept.size

pub fn Block.filled(size: Size, fill: u8) -> Block { Block { kept: [], gap_size: size, fill } }

// A shorter gap would save too little.
const least_gap = 64

// The gap is the run through the middle, which the longest one is if it's over half the block.
pub fn Block.of(take bytes: List<u8>) -> Block {
  claim result.size() == old bytes.size
  claim every at in 0..old bytes.size { result.byte(at) == (old bytes)[at] }

  middle = bytes.size / 2
  if bytes.size < least_gap { return Block { kept: bytes } }
  from = middle - bytes[..middle].common_suffix(bytes[1..middle + 1]).size
  to = middle + 1 + bytes[middle..].common_prefix(bytes[middle + 1..]).size
  if to - from < least_gap { return Block { kept: bytes } }

  Block {
    kept: concat([bytes[..from], bytes[to..]]),
    gap_at: from,
    gap_size: to - from,
    fill: bytes[middle],
  }
}

pub fn Block.size(self) -> Int { @kept.size + @gap_size }

pub fn Block.byte(self, at: Int) -> u8 {
  require 0 <= at < @size()

  if at < @gap_at {
    @kept[at]
  } else if at < @gap_at + @gap_size {
    @fill
  } else {
    @kept[at - @gap_size]
  }
}

pub fn Block.set_byte(edit self, at: Size, value: u8) {
  require at < @size()

  if @gap_at <= at < @gap_at + @gap_size { self = Block { kept: @bytes() } }
  @kept[if at < @gap_at { at } else { at - @gap_size }] = value
}

// Fills `part` with the bytes from `at` on.
pub fn Block.read(self, at: Size, edit part: [u8]) {
  require at + part.size <= @size()
  claim every i in 0..part.size { part[i] == @byte(at + i) }

  gap_start = (@gap_at - at).clamp(0, part.size)
  gap_end = (@gap_at + @gap_size - at).clamp(gap_start, part.size)
  if gap_start > 0 { part[..gap_start].copy_from(@kept[at..at + gap_start]) }
  if gap_start < gap_end { part[gap_start..gap_end].fill(@fill) }
  if gap_end < part.size {
    part[gap_end..].copy_from(@kept[at + gap_end - @gap_size..at + part.size - @gap_size])
  }
}

pub fn Block.bytes(self) -> List<u8> {
  claim result.size == @size() and every at, byte in result { byte == @byte(at) }

  var bytes = List<u8>()
  bytes.reserve_exact(@size())
  bytes.extend(@kept[..@gap_at])
  bytes.grow_by(@gap_size, @fill)
  bytes.extend(@kept[@gap_at..])
  bytes
}

test "a block acts as its bytes do, wherever its gap is" (
  head: List<u8>,
  run: u8,
  tail: List<u8>,
  a: u16,
  b: u16,
) {
  var bytes = concat([head, List.filled(run, u8(7)), tail, [7]]), block = Block.of(bytes)
  (from, to) = (min(a % bytes.size, b % bytes.size), max(a % bytes.size, b % bytes.size) + 1)
  var part = List.filled(to - from, u8(0))
  block.read(from, edit part)
  expect part == bytes[from..to] and block.byte(from) == bytes[from]

  block.set_byte(from, 9)
  bytes[from] = 9
  expect block.bytes() == bytes
}

expect Block.of(concat([[1], List.filled(999, u8(0xff)), [2]])).kept == [1, 2]
