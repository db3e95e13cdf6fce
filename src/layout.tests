import ./pebble

test "the sample layout is read" {
  layout = parse(pebble.layout_text)
  expect layout.geometry == Geometry { block_size: 256, block_count: 256 }
  expect layout.roots.map(link => link.target) == ["superblock"]
  direct = layout.structures["inode"].fields[4]
  expect (direct.name, direct.slot.offset, direct.count) == ("direct", 8, 6)
    and direct.kind is :block
}

test "settings reach the geometry and the fields" {
  layout = parse("""
    blocks 9
    block_size 0x20  # a comment
    blank 0xff
    byte_order big
    structure tag
      2 u32 bits 20 to 31 type choice 1 0x401
    """)

  expect layout.geometry == Geometry { block_size: 32, block_count: 9, blank: 255 }
  field = layout.structures["tag"].fields[0]
  shape = place.NumberShape { size: 2, low_bit: 4, width: 11, order: :big }
  expect field.slot == Slot { offset: 2, stride: 4, shape: :number(shape) }
  expect field.kind == :choice([1, 0x401])
}

test "a mistake is reported with its line" {
  (line, message) = each(
    ("0 u12 x count", "expected u8, u16, u24, u32, u64 or bytes"),
    ("0 u8 bits 4 to 9 x count", "expected a number from 5 to 8"),
    ("0 u8 x pointer", "expected the field's kind, such as block, count or name"),
    ("0 u8 x name", "the type of x doesn't suit its kind"),
    ("0 bytes 4 x block", "the type of x doesn't suit its kind"),
    ("0 u8 x choice 256", "the type of x doesn't suit its kind"),
    ("0 u16 x checksum crc32 from 0 to 1", "the type of x doesn't suit its kind"),
    ("0 u8 a.b count", "expected a name"),
    ("1 u8 first count", "first is declared twice"),
    ("structure s", "s is declared twice"),
    ("has other at 0", "there's no structure named other"),
  )

  text = "blocks 1\nblock_size 8\nstructure s\n0 u8 first count\n{line}"
  _ = parse(text) catch mistake {
    expect mistake == Mistake { line: 5, message }
    return
  }

  expect false
}

expect parse("") fails Mistake { line: 1, .. }
expect parse("blocks 1\nblock_size 0") fails Mistake { line: 2, .. }
expect parse("blocks 1 2") fails Mistake { line: 1, .. }
