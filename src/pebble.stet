// Two sample drivers for Pebble. They show what the command finds, so their gaps are deliberate.
import ./device { Device }
import ./operations { ErrorKind, Name, Operation, Reply, Stop, Transcript }
import ./pebble_disk { Disk }
import ./pebble_format as format { Inode, Superblock, payload_size }

pub const layout_text: Str = embed "../layouts/pebble.layout"

pub type Care =
  | trusting  // believes whatever passes its checksum
  | careful   // also checks ranges, counts and whose block it's reading

pub fn run(care: Care, script: [Operation], edit device: Device) -> Transcript {
  require not device.meter.is_exceeded
  claim if device.meter.is_exceeded { result.stop is some(:overrun) }

  var disk = Disk.new(device.volume, device.meter), driver = Demo.new(care)
  transcript = operations.record(script, operation => driver.perform(edit disk, operation))
  disk.write_back(edit device.volume)
  device.meter = disk.meter
  transcript
}

// A built-in driver, with all that it remembers from one operation to the next.
pub type Demo { care: Care, mounted: Mount? = none }

pub fn Demo.new(care: Care) -> Demo { Demo { care } }

pub fn Demo.perform(edit self, edit disk: Disk, operation: Operation) -> Reply {
  // A driver that was refused a step gives no reply, even if its code should carry on.
  claim if disk.meter.is_exceeded { fails :overrun }

  reply = perform(@care, edit @mounted, edit disk, operation) catch e {
    match e {
      ErrorKind(kind) => :error(kind)
      Stop(_) => fail Stop.overrun  // The meter is all that stops a sample driver.
    }
  }

  if disk.meter.is_exceeded { fail Stop.overrun }
  reply
}

fn perform(care: Care, edit mounted: Mount?, edit disk: Disk, operation: Operation) -> Reply {
  match operation {
    :format => Mount { care, superblock: Superblock {} }.format(edit disk)
    :mount => mounted = Mount.open(care, edit disk)
    :unmount => mounted = none
    :make_folder(path) => current(mounted).make_folder(edit disk, path)
    :create(path, contents) => current(mounted).create(edit disk, path, contents)
    :write(path, at, contents) => current(mounted).write(edit disk, path, at, contents)
    :remove(path) => current(mounted).remove(edit disk, path)
    :list(path, _) => return :names(current(mounted).list(edit disk, path))
    :size(path) => return :size(current(mounted).open_file(edit disk, path).inode.size)
    :read(path, limit) => return :contents(current(mounted).read(edit disk, path, limit))
  }

  :done
}

type Mount { care: Care, superblock: Superblock }
type Node { number: u16, inode: Inode }

// A block, and the tag that it should have: its inode, and its position among that one's blocks.
type Tagged { number: u16, owner: u16, position: u16 }

// One place for an entry in a folder. It's free if `inode` is 0.
type Slot { block: Tagged, offset: Size, inode: u16 }

fn current(mounted: Mount?) -> Mount { mounted else fail ErrorKind.other }

// A check that only the careful driver makes.
fn Mount.check(self, is_sound: Bool) {
  if @care is :careful and not is_sound { fail ErrorKind.damaged }
}

fn Mount.format(self, edit disk: Disk) {
  disk.change(0, 0, format.superblock_size, (edit body) => body.copy_from(@superblock.encode()))
  var bits: Bitmap = [0; format.block_count / 8]
  for block in 0..@superblock.first_free_block() { bits[block / 8] |= bit_for(block) }
  @write_bitmap(edit disk, bits)

  for number in 0..format.inode_count {
    @save(edit disk, Node { number: u16(number), inode: Inode {} })
  }

  @start_folder(edit disk, @superblock.root)
}

fn Mount.open(care: Care, edit disk: Disk) -> Mount {
  superblock = disk.read(0, 0, format.superblock_size, Superblock.decode)
  mount = Mount { care, superblock }
  mount.check(superblock == Superblock {})
  mount
}

// Allocation

fn bit_for(block: Size) -> u8 { u8(1) << (block % 8) }

type Bitmap = [u8; format.block_count / 8]

fn Mount.read_bitmap(self, edit disk: Disk) -> Bitmap {
  var bits: Bitmap = [0; format.block_count / 8]
  disk.read(@superblock.bitmap, 0, format.bitmap_size, body => bits.copy_from(body))
  bits
}

fn Mount.write_bitmap(self, edit disk: Disk, bits: Bitmap) {
  disk.change(@superblock.bitmap, 0, format.bitmap_size, (edit body) => body.copy_from(bits))
}

fn Mount.allocate_block(self, edit disk: Disk) -> u16 {
  var bits = @read_bitmap(edit disk)
  for block in 0..min(Int(@superblock.block_count), format.block_count) {
    if (bits[block / 8] & bit_for(block)) == 0 {
      @check(block >= @superblock.first_free_block())
      bits[block / 8] |= bit_for(block)
      @write_bitmap(edit disk, bits)
      return u16(block)
    }
  }

  fail ErrorKind.full
}

fn Mount.free_blocks(self, edit disk: Disk, blocks: [u16]) {
  var bits = @read_bitmap(edit disk)
  for block in blocks {
    if edit bits.get(block / 8) is some(byte) { byte &= ~bit_for(block) }
  }

  @write_bitmap(edit disk, bits)
}

fn Mount.find_free_inode(self, edit disk: Disk) -> u16 {
  for number in 1..Int(@superblock.inode_count) {
    if @load(edit disk, u16(number)).inode.kind == 0 { return u16(number) }
  }

  fail ErrorKind.full
}

// Inodes and tagged blocks

fn Mount.inode_place(self, number: Size) -> (Int, Size) {
  block = @superblock.inode_table + number / format.inodes_per_block
  (block, number % format.inodes_per_block * format.inode_size)
}

fn Mount.load(self, edit disk: Disk, number: u16) -> Node {
  @check(number < @superblock.inode_count)
  (block, offset) = @inode_place(number)
  inode = disk.read(block, offset, format.inode_size, Inode.decode)
  @check(inode.kind == format.file_kind or inode.kind == format.folder_kind or inode == Inode {})
  Node { number, inode }
}

fn Mount.save(self, edit disk: Disk, node: Node) {
  (block, offset) = @inode_place(node.number)
  disk.change(block, offset, format.inode_size, (edit body) => body.copy_from(node.inode.encode()))
}

fn Mount.read_payload(self, edit disk: Disk, block: Tagged) -> [u8; payload_size] {
  @check(@superblock.first_free_block() <= block.number < @superblock.block_count)
  var payload = [u8(0); payload_size]
  disk.read(block.number, 0, format.block_size, body => {
    @check(body.load_le16(payload_size) == block.owner)
    @check(body.load_le16(payload_size + 2) == block.position)
    payload.copy_from(body[..payload_size])
  })

  payload
}

fn write_payload(edit disk: Disk, block: Tagged, change: fn(edit [u8])) {
  disk.change(block.number, 0, format.block_size, (edit body) => {
    change(edit body[..payload_size])
    body.store_le16(payload_size, block.owner)
    body.store_le16(payload_size + 2, block.position)
  })
}

fn Mount.patch_payload(self, edit disk: Disk, block: Tagged, offset: Size, bytes: [u8]) {
  _ = @read_payload(edit disk, block)
  write_payload(
    edit disk,
    block,
    (edit payload) => payload[offset..offset + bytes.size].copy_from(bytes),
  )
}

fn Mount.new_block(self, edit disk: Disk, owner: u16, position: u16) -> Tagged {
  block = Tagged { number: @allocate_block(edit disk), owner, position }
  write_payload(edit disk, block, (edit payload) => payload.fill(0))
  block
}

// Folders

// Visits each slot with its name, and returns the folder's last block.
fn Mount.for_each_slot(self, edit disk: Disk, folder: Node, visit: fn(Slot, [u8])) -> Tagged {
  @check(folder.inode.kind == format.folder_kind)
  var block = Tagged { number: folder.inode.direct[0], owner: folder.number, position: 0 }
  loop {
    payload = @read_payload(edit disk, block)
    for offset in 0..format.next_offset by format.entry_size {
      name_size = payload[offset + 2]
      padded_name = payload[offset + 3..offset + format.entry_size]
      if @care is :careful { @check(format.name_size_in(padded_name) == name_size) }
      visit(
        Slot { block, offset, inode: payload.load_le16(offset) },
        padded_name.first_items(name_size),
      )
    }

    // The trusting driver follows a circular chain until it's stopped.
    next = payload.load_le16(format.next_offset)
    if next == 0 { return block }
    block = Tagged { ..block, number: next, position: block.position +% 1 }
  }
}

fn Mount.find_slot(self, edit disk: Disk, folder: Node, name: Str) -> Slot {
  var found: Slot? = none
  _ = @for_each_slot(edit disk, folder, (slot, stored) => {
    if found is none and slot.inode != 0 and stored == name.bytes { found = slot }
  })

  found else fail ErrorKind.missing
}

fn Mount.look_up(self, edit disk: Disk, path: Str) -> Node {
  var node = @load(edit disk, @superblock.root)
  for name in path.split('/') {
    if name.is_empty() { continue }
    slot = @find_slot(edit disk, node, name)
    node = @load(edit disk, slot.inode)
  }

  node
}

fn Mount.list(self, edit disk: Disk, path: Str) -> List<Name> {
  folder = @look_up(edit disk, path)
  var names = List<Name>()
  _ = @for_each_slot(edit disk, folder, (slot, name) => {
    // A chain with more slots than the disk has room for is circular, and never gets to answer.
    if slot.inode != 0 and names.size < format.max_slots { names.push(name) }
  })

  names
}

// Finds a place for a new name, and adds a block to the folder if it's full.
fn Mount.free_slot(self, edit disk: Disk, folder: Node, name: Str) -> Slot {
  var free: Slot? = none, is_taken = false
  last = @for_each_slot(edit disk, folder, (slot, stored) => {
    if free is none and slot.inode == 0 { free = slot }
    if slot.inode != 0 and stored == name.bytes { is_taken = true }
  })

  // A recipe may create a file again after its removal has failed.
  if is_taken { fail ErrorKind.other }
  if free is some(slot) { return slot }
  block = @new_block(edit disk, folder.number, last.position + 1)
  @patch_payload(edit disk, last, format.next_offset, block.number.le_bytes())
  Slot { block, offset: 0, inode: 0 }
}

fn Mount.set_entry(self, edit disk: Disk, slot: Slot, inode: u16, name: Str) {
  if name.size > format.max_name_size { fail ErrorKind.other }
  var entry = [u8(0); format.entry_size]
  entry.store_le16(0, inode)
  entry[2] = u8(name.size)
  entry[3..3 + name.size].copy_from(name)
  @patch_payload(edit disk, slot.block, slot.offset, entry)
}

fn Mount.link(self, edit disk: Disk, path: Str, inode: u16) {
  (parent, name) = operations.split_path(path)
  folder = @look_up(edit disk, parent)
  slot = @free_slot(edit disk, folder, name)
  @set_entry(edit disk, slot, inode, name)
}

fn Mount.start_folder(self, edit disk: Disk, number: u16) {
  var inode = Inode { kind: format.folder_kind }
  inode.direct[0] = @new_block(edit disk, number, 0).number
  @save(edit disk, Node { number, inode })
}

fn Mount.make_folder(self, edit disk: Disk, path: Str) {
  number = @find_free_inode(edit disk)
  @start_folder(edit disk, number)
  @link(edit disk, path, number)
}

// Files

fn Mount.open_file(self, edit disk: Disk, path: Str) -> Node {
  file = @look_up(edit disk, path)
  @check(file.inode.kind == format.file_kind)
  @check(Int(file.inode.size).ceil_div(payload_size) == file.inode.block_count)
  file
}

fn indirect_offset(position: Size) -> Size { 2 * (position - format.direct_count) }

fn Node.indirect_block(self) -> Tagged {
  Tagged { number: @inode.indirect, owner: @number, position: format.indirect_position }
}

fn Mount.file_block(self, edit disk: Disk, file: Node, position: Size) -> Tagged {
  if position >= format.max_file_blocks { fail ErrorKind.other }
  number = if position < format.direct_count {
    file.inode.direct[position]
  } else {
    @read_payload(edit disk, file.indirect_block()).load_le16(indirect_offset(position))
  }

  Tagged { number, owner: file.number, position: u16(position) }
}

fn Mount.grow(self, edit disk: Disk, edit file: Node) {
  position = file.inode.block_count
  if position >= format.max_file_blocks { fail ErrorKind.full }
  if position == format.direct_count {
    file.inode.indirect = @new_block(edit disk, file.number, format.indirect_position).number
  }

  block = @new_block(edit disk, file.number, position)
  if position < format.direct_count {
    file.inode.direct[position] = block.number
  } else {
    @patch_payload(
      edit disk,
      file.indirect_block(),
      indirect_offset(position),
      block.number.le_bytes(),
    )
  }

  file.inode.block_count += 1
}

fn Mount.fill(self, edit disk: Disk, edit file: Node, start: Size, contents: [u8]) {
  var at = start
  while at < start + contents.size {
    position = at / payload_size
    while file.inode.block_count <= position { @grow(edit disk, edit file) }
    piece = contents[at - start..].first_items(payload_size - at % payload_size)
    block = @file_block(edit disk, file, position)
    @patch_payload(edit disk, block, at % payload_size, piece)
    at += piece.size
  }

  file.inode.size = max(file.inode.size, u32(at))
  file.inode.revision = file.inode.revision +% 1
  @save(edit disk, file)
}

fn Mount.create(self, edit disk: Disk, path: Str, contents: [u8]) {
  number = @find_free_inode(edit disk)
  var file = Node { number, inode: Inode { kind: format.file_kind } }
  @fill(edit disk, edit file, 0, contents)
  @link(edit disk, path, number)
}

fn Mount.write(self, edit disk: Disk, path: Str, at: Size, contents: [u8]) {
  var file = @open_file(edit disk, path)
  if file.inode.is_read_only { fail ErrorKind.other }
  @fill(edit disk, edit file, at, contents)
}

fn Mount.read(self, edit disk: Disk, path: Str, limit: Size) -> List<u8> {
  file = @open_file(edit disk, path)
  size = min(Int(file.inode.size), limit)
  var contents = List<u8>()
  contents.reserve(min(size, format.max_file_blocks * payload_size) + payload_size)
  for position in 0..size.ceil_div(payload_size) {
    block = @file_block(edit disk, file, position)
    contents.extend(@read_payload(edit disk, block))
  }

  contents.truncate(size)
  contents
}

fn Mount.remove(self, edit disk: Disk, path: Str) {
  file = @open_file(edit disk, path)
  var blocks = List<u16>()
  for position in 0..Int(file.inode.block_count) {
    block = @file_block(edit disk, file, position)
    if @care is :careful { _ = @read_payload(edit disk, block) }
    blocks.push(block.number)
  }

  @check((file.inode.indirect != 0) == (blocks.size > format.direct_count))
  if file.inode.indirect != 0 { blocks.push(file.inode.indirect) }

  (parent, name) = operations.split_path(path)
  folder = @look_up(edit disk, parent)
  slot = @find_slot(edit disk, folder, name)
  @set_entry(edit disk, slot, 0, "")
  @save(edit disk, Node { number: file.number, inode: Inode {} })
  @free_blocks(edit disk, blocks)
}
