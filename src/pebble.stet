// Two sample drivers for Pebble. They show what the command finds, so their gaps are deliberate.
import ./device { Device }
import ./operations { ErrorKind, Name, Operation, Reply, Transcript }
import ./pebble_format as format { Inode, Superblock, payload_size, seal, unseal }

pub const layout_text: Str = embed "../layouts/pebble.layout"

pub type Care =
  | trusting  // believes whatever passes its checksum
  | careful   // also checks ranges, counts and whose block it's reading

pub fn run(care: Care, script: [Operation], edit device: Device) -> Transcript {
  var mounted: Mount? = none
  operations.record(script, operation => {
    perform(care, edit mounted, edit device, operation) catch ErrorKind(kind) { :error(kind) }
  })
}

fn perform(care: Care, edit mounted: Mount?, edit device: Device, operation: Operation) -> Reply {
  match operation {
    :format => Mount { care, superblock: Superblock {} }.format(edit device)
    :mount => mounted = Mount.open(care, edit device)
    :unmount => mounted = none
    :make_folder(path) => current(mounted).make_folder(edit device, path)
    :create(path, contents) => current(mounted).create(edit device, path, contents)
    :write(path, at, contents) => current(mounted).write(edit device, path, at, contents)
    :remove(path) => current(mounted).remove(edit device, path)
    :list(path) => return :names(current(mounted).list(edit device, path))
    :size(path) => return :size(current(mounted).open_file(edit device, path).inode.size)
    :read(path, limit) => return :contents(current(mounted).read(edit device, path, limit))
  }

  :done
}

type Mount { care: Care, superblock: Superblock }
type Node { number: u16, inode: Inode }

// A block, and the tag that it should have: its inode, and its position among that one's blocks.
type Tagged { number: u16, owner: u16, position: u16 }

// One place for an entry in a folder. It's free if `inode` is 0.
type Slot { block: Tagged, offset: Size, inode: u16, name: Name }

fn current(mounted: Mount?) -> Mount { mounted else fail ErrorKind.other }

// A check that only the careful driver makes.
fn Mount.check(self, is_sound: Bool) {
  if @care is :careful and not is_sound { fail ErrorKind.damaged }
}

fn read_bytes(edit device: Device, block: Int, offset: Size, size: Size) -> List<u8> {
  contents = device.read(block) else fail ErrorKind.other
  copy contents[offset..offset + size]
}

fn write_bytes(edit device: Device, block: Int, offset: Size, bytes: [u8]) {
  var contents = device.read(block) else fail ErrorKind.other
  contents[offset..offset + bytes.size].copy_from(bytes)
  if not device.write(block, contents) { fail ErrorKind.other }
}

fn Mount.format(self, edit device: Device) {
  write_bytes(edit device, 0, 0, @superblock.encode())
  var bits = List.filled(format.block_count / 8, u8(0))
  for block in 0..@superblock.first_free_block() { bits[block / 8] |= bit_for(block) }
  @write_bitmap(edit device, bits)

  for number in 0..format.inode_count {
    @save(edit device, Node { number: u16(number), inode: Inode {} })
  }

  @start_folder(edit device, @superblock.root)
}

fn Mount.open(care: Care, edit device: Device) -> Mount {
  superblock = Superblock.decode(read_bytes(edit device, 0, 0, format.superblock_size))
  mount = Mount { care, superblock }
  mount.check(superblock == Superblock {})
  mount
}

// Allocation

fn bit_for(block: Size) -> u8 { u8(1) << (block % 8) }

fn Mount.read_bitmap(self, edit device: Device) -> List<u8> {
  sealed = read_bytes(edit device, @superblock.bitmap, 0, format.bitmap_size)
  copy unseal(sealed)
}

fn Mount.write_bitmap(self, edit device: Device, take bits: List<u8>) {
  write_bytes(edit device, @superblock.bitmap, 0, seal(bits))
}

fn Mount.allocate_block(self, edit device: Device) -> u16 {
  var bits = @read_bitmap(edit device)
  for block in 0..min(Int(@superblock.block_count), format.block_count) {
    if (bits[block / 8] & bit_for(block)) == 0 {
      @check(block >= @superblock.first_free_block())
      bits[block / 8] |= bit_for(block)
      @write_bitmap(edit device, bits)
      return u16(block)
    }
  }

  fail ErrorKind.full
}

fn Mount.free_blocks(self, edit device: Device, blocks: [u16]) {
  var bits = @read_bitmap(edit device)
  for block in blocks {
    if edit bits.get(block / 8) is some(byte) { byte &= ~bit_for(block) }
  }

  @write_bitmap(edit device, bits)
}

fn Mount.find_free_inode(self, edit device: Device) -> u16 {
  for number in 1..Int(@superblock.inode_count) {
    if @load(edit device, u16(number)).inode.kind == 0 { return u16(number) }
  }

  fail ErrorKind.full
}

// Inodes and tagged blocks

fn Mount.inode_place(self, number: Size) -> (Int, Size) {
  block = @superblock.inode_table + number / format.inodes_per_block
  (block, number % format.inodes_per_block * format.inode_size)
}

fn Mount.load(self, edit device: Device, number: u16) -> Node {
  @check(number < @superblock.inode_count)
  (block, offset) = @inode_place(number)
  inode = Inode.decode(read_bytes(edit device, block, offset, format.inode_size))
  @check(inode.kind == format.file_kind or inode.kind == format.folder_kind or inode == Inode {})
  Node { number, inode }
}

fn Mount.save(self, edit device: Device, node: Node) {
  (block, offset) = @inode_place(node.number)
  write_bytes(edit device, block, offset, node.inode.encode())
}

fn Mount.read_payload(self, edit device: Device, block: Tagged) -> List<u8> {
  @check(@superblock.first_free_block() <= block.number < @superblock.block_count)
  sealed = read_bytes(edit device, block.number, 0, format.block_size)
  body = unseal(sealed)
  @check(body.load_le16(payload_size) == block.owner)
  @check(body.load_le16(payload_size + 2) == block.position)
  copy body[..payload_size]
}

fn write_payload(edit device: Device, block: Tagged, take payload: List<u8>) {
  payload.grow_to(payload_size, 0)
  payload.put_le16(block.owner)
  payload.put_le16(block.position)
  write_bytes(edit device, block.number, 0, seal(payload))
}

fn Mount.patch_payload(self, edit device: Device, block: Tagged, offset: Size, bytes: [u8]) {
  var payload = @read_payload(edit device, block)
  payload[offset..offset + bytes.size].copy_from(bytes)
  write_payload(edit device, block, payload)
}

fn Mount.new_block(self, edit device: Device, owner: u16, position: u16) -> Tagged {
  block = Tagged { number: @allocate_block(edit device), owner, position }
  write_payload(edit device, block, [])
  block
}

// Folders

fn Mount.slots(self, edit device: Device, folder: Node) -> List<Slot> {
  @check(folder.inode.kind == format.folder_kind)
  var slots = List<Slot>()
  var block = Tagged { number: folder.inode.direct[0], owner: folder.number, position: 0 }
  loop {
    payload = @read_payload(edit device, block)
    for offset in 0..format.next_offset by format.entry_size {
      name_size = payload[offset + 2]
      padded_name = payload[offset + 3..offset + format.entry_size]
      @check(padded_name.find_or_end(0) == name_size)
      name = padded_name.first_items(name_size)
      slots.push(Slot { block, offset, inode: payload.load_le16(offset), name })
    }

    // The trusting driver follows a circular chain until it's stopped.
    block.number = payload.load_le16(format.next_offset)
    block.position = block.position +% 1
    if block.number == 0 { return slots }
  }
}

fn Mount.find_slot(self, edit device: Device, folder: Node, name: Str) -> Slot {
  slots = @slots(edit device, folder)
  slots.first_where(slot => slot.inode != 0 and slot.name == name.bytes) else fail ErrorKind.missing
}

fn Mount.look_up(self, edit device: Device, path: Str) -> Node {
  var node = @load(edit device, @superblock.root)
  for name in path.split('/') {
    if name.is_empty() { continue }
    slot = @find_slot(edit device, node, name)
    node = @load(edit device, slot.inode)
  }

  node
}

fn Mount.list(self, edit device: Device, path: Str) -> List<Name> {
  folder = @look_up(edit device, path)
  @slots(edit device, folder).filter(slot => slot.inode != 0).map(slot => slot.name)
}

// Adds a block to the folder if it's full.
fn Mount.free_slot(self, edit device: Device, folder: Node) -> Slot {
  slots = @slots(edit device, folder)
  if slots.first_where(slot => slot.inode == 0) is some(free) { return free }

  last = slots.last() else panic("a folder has at least one block")
  block = @new_block(edit device, folder.number, last.block.position + 1)
  @patch_payload(edit device, last.block, format.next_offset, block.number.le_bytes())
  Slot { block, offset: 0, inode: 0, name: [] }
}

fn Mount.set_entry(self, edit device: Device, slot: Slot, inode: u16, name: Str) {
  if name.size > format.max_name_size { fail ErrorKind.other }
  var entry = concat([inode.le_bytes(), [u8(name.size)], name])
  entry.grow_to(format.entry_size, 0)
  @patch_payload(edit device, slot.block, slot.offset, entry)
}

fn Mount.link(self, edit device: Device, path: Str, inode: u16) {
  (parent, name) = operations.split_path(path)
  folder = @look_up(edit device, parent)
  slot = @free_slot(edit device, folder)
  @set_entry(edit device, slot, inode, name)
}

fn Mount.start_folder(self, edit device: Device, number: u16) {
  var inode = Inode { kind: format.folder_kind }
  inode.direct[0] = @new_block(edit device, number, 0).number
  @save(edit device, Node { number, inode })
}

fn Mount.make_folder(self, edit device: Device, path: Str) {
  number = @find_free_inode(edit device)
  @start_folder(edit device, number)
  @link(edit device, path, number)
}

// Files

fn Mount.open_file(self, edit device: Device, path: Str) -> Node {
  file = @look_up(edit device, path)
  @check(file.inode.kind == format.file_kind)
  @check(Int(file.inode.size).ceil_div(payload_size) == file.inode.block_count)
  file
}

fn indirect_offset(position: Size) -> Size { 2 * (position - format.direct_count) }

fn Node.indirect_block(self) -> Tagged {
  Tagged { number: @inode.indirect, owner: @number, position: format.indirect_position }
}

fn Mount.file_block(self, edit device: Device, file: Node, position: Size) -> Tagged {
  if position >= format.max_file_blocks { fail ErrorKind.other }
  number = if position < format.direct_count {
    file.inode.direct[position]
  } else {
    @read_payload(edit device, file.indirect_block()).load_le16(indirect_offset(position))
  }

  Tagged { number, owner: file.number, position: u16(position) }
}

fn Mount.grow(self, edit device: Device, edit file: Node) {
  position = file.inode.block_count
  if position >= format.max_file_blocks { fail ErrorKind.full }
  if position == format.direct_count {
    file.inode.indirect = @new_block(edit device, file.number, format.indirect_position).number
  }

  block = @new_block(edit device, file.number, position)
  if position < format.direct_count {
    file.inode.direct[position] = block.number
  } else {
    @patch_payload(
      edit device,
      file.indirect_block(),
      indirect_offset(position),
      block.number.le_bytes(),
    )
  }

  file.inode.block_count += 1
}

fn Mount.fill(self, edit device: Device, edit file: Node, start: Size, contents: [u8]) {
  var at = start
  while at < start + contents.size {
    position = at / payload_size
    while file.inode.block_count <= position { @grow(edit device, edit file) }
    piece = contents[at - start..].first_items(payload_size - at % payload_size)
    block = @file_block(edit device, file, position)
    @patch_payload(edit device, block, at % payload_size, piece)
    at += piece.size
  }

  file.inode.size = max(file.inode.size, u32(at))
  file.inode.revision = file.inode.revision +% 1
  @save(edit device, file)
}

fn Mount.create(self, edit device: Device, path: Str, contents: [u8]) {
  number = @find_free_inode(edit device)
  var file = Node { number, inode: Inode { kind: format.file_kind } }
  @fill(edit device, edit file, 0, contents)
  @link(edit device, path, number)
}

fn Mount.write(self, edit device: Device, path: Str, at: Size, contents: [u8]) {
  var file = @open_file(edit device, path)
  if file.inode.is_read_only { fail ErrorKind.other }
  @fill(edit device, edit file, at, contents)
}

fn Mount.read(self, edit device: Device, path: Str, limit: Size) -> List<u8> {
  file = @open_file(edit device, path)
  size = min(Int(file.inode.size), limit)
  var contents = List<u8>()
  for position in 0..size.ceil_div(payload_size) {
    block = @file_block(edit device, file, position)
    contents.extend(@read_payload(edit device, block))
  }

  contents.truncate(size)
  contents
}

fn Mount.remove(self, edit device: Device, path: Str) {
  file = @open_file(edit device, path)
  var blocks = List<u16>()
  for position in 0..Int(file.inode.block_count) {
    block = @file_block(edit device, file, position)
    if @care is :careful { _ = @read_payload(edit device, block) }
    blocks.push(block.number)
  }

  @check((file.inode.indirect != 0) == (blocks.size > format.direct_count))
  if file.inode.indirect != 0 { blocks.push(file.inode.indirect) }

  (parent, name) = operations.split_path(path)
  folder = @look_up(edit device, parent)
  slot = @find_slot(edit device, folder, name)
  @set_entry(edit device, slot, 0, "")
  @save(edit device, Node { number: file.number, inode: Inode {} })
  @free_blocks(edit device, blocks)
}
